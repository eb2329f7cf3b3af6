# Notes

## Rules that must always hold
1. If I keep still and match my rock perfectly, I'm never spotted.
2. A fish goes only by what it can see: my visible mismatches and my movement. The edges that I'm shown are exactly the ones that it counted.
3. No disguise has more rectangles than the skin allows, whether I paint it, design it or buy it.
4. The helper never suggests a change that makes my match worse.
5. Only a tick changes my skin, my place or my alarm, and it changes at most one rectangle. No command does, mine or anyone else's.
6. If nothing disturbs my plan, the ticks after `do` are as `try` showed, apart from the lengths of lurks and the forecast. If no tick or order came between them, the forecast comes true too, unless I `stop`.
7. Once a line with a `lurk` is planned, I'm not spotted through its last step, unless I `stop`, whatever other players do. It's refused as unsafe only if no lengths that fit would be safe.
8. If orders are planned, or I `stop`, and the reply foretells no spotting, I'm not spotted until I change my plan.
9. A nest's crabs go to one player, once.
10. In a trade I get the disguise that was listed, at the price that's listed, and no crab is made or lost. A change of price never makes me pay more than I was shown, and only `market` counts as a look.
11. Only its seller can change a listing's price, and that moves no crabs, and changes no disguise and no other listing.
12. Typing the line after `To undo: ` brings the old disguise back exactly.

## Other rules
The in-game `rules` and `help` (src/help.stet) give the numbers for sight, alarm and crabs, and the commands.

**Being seen**
- Only the nearest grouper counts, and a tie goes to Mabel and then Bruno. Groupers move one rock every four ticks, and never give chase. Every rock but the den is watched at some time.
- Changing a patch isn't movement.
- Being spotted also drops my plan and clears my alarm, but leaves my skin.
- For the helper, "worse" means more edges that stand out, even with fewer cells wrong.

**Plans**
- New orders go after those already planned, and `blend` and `try` start from there. A line that's refused plans nothing.
- A spotting during the plan, old steps and the last one included, is foretold by `Warning: …`, with who, where and when. One that comes of keeping still afterward is foretold by `If you then keep still, …`, with who and when. `stop` always uses the first, even if nothing was planned. The verdict of `try` covers the same ticks, and all of them count from now.
- `try` forecasts each row's watcher and alarm as if the orders were planned now, up to the row that's spotted.
- Each `lurk` becomes zero or more ordinary waits, which count toward the plan's size and toward catching a crab. Of the safe lengths that finish soonest, the longest first lurk wins, then the longest second, and so on.
- If no lengths are safe, the refusal says that the earlier plan gets me spotted, or else names the first step that no lengths get me past, when the lurks share the room that the plan and the line's other steps leave. It gives that step's rock, and its number among the line's other steps. `try` first shows the rows with every lurk at zero, and gives no verdict. A line whose other steps don't fit is refused for that, by `try` too, with no rows.
- `do` keeps the lurks where `try` showed them, and chooses their lengths afresh. It's refused if the other steps would now start from another rock or skin, if a change to a disguise would alter them, if the plan has no room for them, or if no lengths are safe any more. After any refused `try`, even a bare one or one that's too long, it has nothing to plan.

**Crabs**
- A nest has one crab in columns 2 and 3, two in 4 to 6, and three in 7 to 9. Every 10 ticks the reef is restocked to six nests and one for each player, up to 30, just after any oldest has gone. A new nest can appear on any rock from column 2 on, even one that was just emptied.
- The wait for a crab counts from the last swim, and not from when its nest appears. If several octopuses have waited long enough, the one with the fewest edges showing gets it. Ties go to the longest wait, and then by name.
- I arrive with no crabs, and bank those that I carry on reaching the den. They're gone when I leave, and so are my listings.

**Disguises and trades**
- `save`, `design` and `sketch` change a disguise of the same name, and `buy` refuses to. If any of its five slots changes, the line straight after `Kept …` is `To undo: ` and the old disguise, as `wardrobe` listed it.
- Any number of players can buy a listing, but not its seller. Its number never comes to mean another seller, name or disguise. The seller is told of each sale, unless the price is 0.
- `price` is refused as `unsell` is for the number, and as `sell` is for the price. A new price applies at once, and is announced unless it's the same. News of a price never comes after a `market` that shows a later one.
- A `market` for any rock refreshes all of my quotes. Any other reason to refuse a `buy` is given before a rise in price.

**Connections**
- Input is read as lower case. A name is 1 to 16 letters, digits or dashes, and is anyone's once its player has left.
- The limits are 512 bytes in a line, 60 steps in a plan, and 50 disguises and 5 listings each. At most five arrivals, departures, listings and changes of price are announced in a tick, and the rest happen unannounced.
- The same seed always grows the same reef.
- A client has a minute in all to give a name, and is sent away if it sends too long a line for one. It gets no farewell until it has a name.
- If I end my input, I get the replies to my whole lines, and then one farewell. An unfinished last line isn't carried out.
