# Notes

## Open questions
- **Should anything outlast a connection?** The spec has no accounts and no saving, so nothing does. To soften that, the same seed always grows the same reef, and a wardrobe prints as lines that can be pasted back in.
- **Is changing a patch "movement"?** Taken as no. Otherwise the change that completes a perfect match could get an octopus spotted.
- **What is "worse" for the helper?** Taken as more edges that stand out, which is what a fish goes by. A suggestion may get more cells wrong and still be better.
- **Should the wait for a crab start when its nest appears?** Taken as no: it counts from the last swim. So a perfect match that never moves catches each nest on its rock a tick after it appears, before anyone else could get there. The alternative is five ticks from whichever came later.
- **Is the helper's "current match" the one at the end of the plan?** Taken as yes, since that's when a hint would take effect, and the hint says so. It may suit the present rock worse. The alternative is to give no hint while there's a plan.
- **Should one client be able to crowd out the others?** Nothing stops it from taking many of the 200 places under different names, or from using up each tick's five announcements by rejoining. The alternative is a quota for each address, which would also hit players who share one.

## Rules that must always hold
1. If I keep still and match my rock perfectly, I'm never spotted.
2. A fish goes only by what it can see: my visible mismatches and my movement. The edges that I'm shown are exactly the ones that it counted.
3. No disguise has more rectangles than the skin allows, whether I paint it, design it or buy it.
4. At most one rectangle of my skin changes in a tick.
5. The helper never suggests a change that makes my match worse.
6. In a trade I get the disguise that was listed, at the price that was listed, and no crab is made or lost.
7. Only a tick changes my skin, my place or my alarm. No command does, mine or anyone else's.
8. A nest's crabs go to one player, once.
9. If nothing disturbs my plan, the ticks after `do` are as `try` showed.

## Other rules
The in-game `rules` and `help` (src/help.stet) give the numbers for sight, alarm and crabs, and the commands.
- Only the nearest grouper counts, and a tie goes to Mabel and then Bruno. Groupers move one rock every four ticks on fixed rounds, and never give chase.
- Being spotted also drops your plan and clears your alarm. Your skin stays as it was.
- New orders go after those already planned, and `hint`, `blend` and `try` start from there. A line that's refused plans nothing.
- `do` plans the steps that the last `try` showed. It's refused if they'd now start from another rock or skin, as they may after `stop`, other orders, an earlier `do` or being spotted, or if a change to a disguise would alter them. Only `do` checks that the plan has room for them.
- A nest has one crab in columns 2 and 3, two in 4 to 6, and three in 7 to 9. Every 10 ticks the reef is restocked to six nests and one for each player, up to 30. Every 50 the oldest is taken away first. A new nest can appear on any rock from column 2 on, even one that was just emptied.
- If several octopuses have waited long enough on a nest, the one with the fewest edges showing gets it. Ties go to the longest wait, and then by name.
- Crabs are banked on reaching the den, and only banked crabs can be spent. They're gone when their player leaves, and so are that player's listings.
- A listing is a copy, which any number of players can buy. Buyers see how well it matches, but not its patches. A price of 0 makes it a gift, and the seller isn't told who takes it.
- `save`, `design` and `sketch` change a disguise of the same name. `buy` refuses to.
- Input is read as lower case. A name is 1 to 16 letters, digits or dashes, and is anyone's once its player has left.
- The limits are 200 players, 512 bytes in a line, 60 steps in a plan, and 50 disguises and 5 listings each. At most five arrivals, departures and listings are announced in a tick.
- A client has a minute in all to give a name, and is sent away if it sends too long a line for one. A player who is silent for an hour is sent away. Then, and at a shutdown, they're sent their wardrobe, but a dropped connection loses it.
