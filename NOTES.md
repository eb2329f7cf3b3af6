# Notes

## Open questions
None.

## Rules that must always hold
1. If I keep still and match my rock perfectly, I'm never spotted.
2. A fish goes only by what it can see: my visible mismatches and my movement. The edges that I'm shown are exactly the ones that it counted.
3. No disguise has more rectangles than the skin allows, whether I paint it, design it or buy it.
4. At most one rectangle of my skin changes in a tick.
5. The helper never suggests a change that makes my match worse.
6. In a trade I get the disguise that was listed, at the price that was listed, and no crab is made or lost.
7. Only a tick changes my skin, my place or my alarm. No command does, mine or anyone else's.
8. A nest's crabs go to one player, once.
9. If nothing disturbs my plan, the ticks after `do` are as `try` showed, apart from the lengths of lurks and the forecast, which depend on when I type it.
10. If `do` follows `try` with no tick or order between, the rows' forecast comes true, unless I `stop`.
11. Once a line with a `lurk` is planned, I'm not spotted through its last step, unless I `stop`, whatever other players do.
12. A line is refused as unsafe only if no lengths that fit would be safe.
13. Only its seller can change a listing's price.
14. Changing a price moves no crabs, and changes no disguise and no other listing.
15. Typing the line after `To undo: ` brings the old disguise back exactly.
16. If orders are planned, or I `stop`, and the reply foretells no spotting, I'm not spotted until I change my plan.
17. `price` never makes a buyer pay more than they were shown, and only `market` counts as a look.

## Other rules
The in-game `rules` and `help` (src/help.stet) give the numbers for sight, alarm and crabs, and the commands.
- Only the nearest grouper counts, and a tie goes to Mabel and then Bruno. Groupers move one rock every four ticks on fixed rounds, and never give chase.
- Changing a patch isn't movement.
- Being spotted also drops your plan and clears your alarm. Your skin stays as it was.
- New orders go after those already planned, and `hint`, `blend` and `try` start from there. A line that's refused plans nothing.
- For the helper, "worse" means more edges that stand out, even with fewer cells wrong. Its "current match" is the one at the end of the plan, so a hint may suit the present rock worse.
- `try` forecasts each row's watcher and alarm as if the orders were planned now, up to the row that's spotted. Its verdict counts ticks from now, and covers the earlier plan and keeping still afterward. It says who would then spot me and when, however far off that is, unless keeping still is safe for ever.
- Whenever orders are planned, the reply warns if the plan, old steps included, gets me spotted, even on its last step. Without a `lurk`, they're planned anyway. If the plan gets through but keeping still afterward gets me spotted, however far off, the reply ends with the verdict's sentence about that instead. That changes no lurk's length, and refuses no line.
- `stop` drops the plan, and warns if keeping still gets me spotted, however far off, and even if nothing was planned.
- Each `lurk` becomes zero or more ordinary waits. Of the lengths that fit in the plan and keep me from being spotted through the line's last step, those that finish soonest are taken. Ties go to the longest first lurk, then the longest second, and so on.
- If no lengths are safe, the refusal says that the earlier plan gets me spotted, or else names the first step that no lengths get me past, when the lurks share the room that the plan and the line's other steps leave. It gives that step's rock, and its number among the line's other steps. `try` first shows the rows with every lurk at zero, and gives no verdict. A line whose other steps don't fit is refused for that, with no rows.
- `do` plans the steps that the last `try` showed, with the lurks where they were, and chooses their lengths afresh, so they're the same if no tick has passed and the plan is the same. It's refused if the other steps would now start from another rock or skin, as they may after `stop`, other orders, an earlier `do` or being spotted, if a change to a disguise would alter them, if the plan has no room for them, or if no lengths are safe any more.
- `try` refuses orders that the plan has no room for. After any refused `try`, even a bare one or one that's too long, `do` has nothing to plan.
- The wait for a crab counts from the last swim, and not from when its nest appears.
- A nest has one crab in columns 2 and 3, two in 4 to 6, and three in 7 to 9. Every 10 ticks the reef is restocked to six nests and one for each player, up to 30. Every 50 the oldest is taken away first. A new nest can appear on any rock from column 2 on, even one that was just emptied.
- If several octopuses have waited long enough on a nest, the one with the fewest edges showing gets it. Ties go to the longest wait, and then by name.
- Crabs are banked on reaching the den, and only banked crabs can be spent. They're gone when their player leaves, and so are that player's listings.
- A listing is a copy, which any number of players can buy. Buyers see how well it matches, but not its patches. A price of 0 makes it a gift, and the seller isn't told who takes it.
- `price` sets a listing's price to any that `sell` accepts, and takes no tick. The listing keeps its number, name and copy, and earlier purchases stand. It's announced unless the price is the same, and the price changes even if the announcement doesn't fit. It's refused as `unsell` is for the number, and as `sell` is for the price.
- `buy` charges the present price. It's refused if the listing has been cheaper than that since I last typed `market`, for any rock, or since I arrived if I haven't. Any other reason to refuse it is given first. News of a price never comes after a `market` that shows a later one.
- `save`, `design` and `sketch` change a disguise of the same name. If any of its five slots changes, the line straight after `Kept …` is `To undo: ` and the old disguise, as `wardrobe` listed it. `buy` refuses to change one.
- Input is read as lower case. A name is 1 to 16 letters, digits or dashes, and is anyone's once its player has left.
- The limits are 200 players, 512 bytes in a line, 60 steps in a plan, and 50 disguises and 5 listings each. At most five arrivals, departures, listings and changes of price are announced in a tick. There's no quota for each address, so one client can take many places, or use up those announcements.
- Nothing outlasts a connection, but the same seed always grows the same reef.
- A client has a minute in all to give a name, and is sent away if it sends too long a line for one. A player who is silent for an hour is sent away.
- A player who ends their input gets the replies to their whole lines, and then the farewell that `quit` gives, once. An unfinished last line isn't carried out. A client that hasn't given a name gets no farewell.
