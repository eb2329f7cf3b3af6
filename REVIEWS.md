# Reviews

## 2027-01-07, at 7e1e9b0

**No bug found.** All of this was tried on the built server, over real sockets:
- Four players for 1,000 ticks on each of three seeds, beside a separate model of the rules. They agreed on edges, `why`, hints, alarms, forecasts, verdicts, warnings, the lengths of lurks, catches, and the market with its changing prices.
- 1,500 random lines with lurks, for the shortest wait and the step that a refusal names.
- Odd numbers, names and bytes, lines of 512 and 513 bytes, a full plan, and the examples in README.md.
- 200 players with full wardrobes and 1,000 listings, a client that never reads, an endless line, and 50 clients flooding the heaviest lines. Another player's slowest reply took 0.24 s, and at least 57 of 60 ticks came.
- 300,000 listings made, repriced and withdrawn, and 6,000 visits. Memory stayed under 5 MB.
- Shutdowns when idle, full, flooded and partway through a line. Everyone got their wardrobe.

The minute for a name and the hour of silence weren't tried, beyond reading their tests.

### For the owner to decide
NOTES.md or README.md allows each of these, but each could hurt a player. All were seen on seed 1.

1. **A paid-for disguise can be overwritten without a word.** After `buy 1 mine`, `save mine` answers `Kept mine, with 4 of 5 patches.`, just as for a new name, and the bought patches are gone. By NOTES.md, `design` and `sketch` can change it too.
2. **Any `market` accepts every rise in price, read or not.** bob sees number 1 at 0 crabs, and ann types `price 1 1`. bob sends `market 59` and `buy 1 mine` together, and pays his only crab. The listing isn't marked as dearer, though it may be one of 1,000, and `Bought, and kept as mine.` doesn't say what he paid.
3. **Only `quit`, a shutdown or the hour of silence returns a wardrobe.** A client that ends its input but is still reading, as some do on Ctrl-D, is sent nothing. Nor is anyone if the server gets SIGHUP, as when its terminal closes.
4. **One client can shut out or drown out the others.** After 200 connections from one address gave names, the next got `! The reef is full.` And once one player's listing and prices had used up a tick's announcements, another's `sell` and `price` were never announced, and she wasn't told so.
5. **A line with a `lurk` gives no warning of what comes just after it.** On a fresh server, `lurk; go 32` answers `Planned 2 steps.` and `You lurk for 0 ticks.` Mabel spots the player one tick after the last step. Only `try` says so.
6. **A hint can make the present match worse,** which SPEC.md rules out if "current" means now. With a perfect match in the den and `wait 20; go 31` planned, `hint` gives `After your plan: paint 2 c2:e5 slate`. After `stop`, that change takes the den from 0 edges to 21.

## 2027-01-07, at 975f707

**No bug found.** This review went where the one above didn't, again on the built server:
- The real minute for a name, with a client that is silent, drips bytes, floods or answers at 59 s.
- The real hour of silence, for 159 players, with and without news or an unfinished line. Each was sent away on the hour with all 50 disguises. Three who sent something halfway through stayed.
- A restart on the same port, with the whole farewell pasted back in twice. The reef and the wardrobe were the same. Also a second server on that port, extreme seeds and ticks, and a server suspended for 70 s.
- First lines that look like HTTP or telnet, a line's CR and LF arriving apart, replies typed back in, megabytes after `quit`, and 500 quick returns under one name.
- 5,000 disguises on 100 seeds, beside a separate model of what `show` and `sketch` draw and of `wear`'s order of slots. With `color on`, `show` and `map` differ only by the color codes.
- 200 busy players for four minutes with `--tick 1ms`. Memory stayed under 14 MB, and only those who stopped reading were dropped.
- Shutdowns with 200 players all swimming and partway through a line. Everyone got their wardrobe, though an unfinished line holds up the exit for 3.4 s.

### For the owner to decide
The six above still stand. Nothing rules these out either, but each could hurt a player. All were seen on seed 1.

7. **A buyer can give away what a seller charges for.** bob buys ann's `stripy` for 1 crab and types `sell x 0`, and cy gets the same patches for nothing. His listing stays after ann has left.
8. **A buyer can pay again for what they already have.** `buy 1 x` and then `buy 1 y` both charge, and so does a second listing of the same disguise. Patches are hidden until they're bought, so a buyer can't tell that one is a repeat.
9. **A nest can vanish under a waiting player without a word.** On a fresh server, type `sketch s 23` and `wear s; wait 41; go 23; wait 5`. `map` shows the crab as you arrive, at tick 49. It's taken away at tick 50, and all that you hear of your wait is `* wait (plan done)`.
10. **`stop` gives no warning, even if it's what gets you spotted.** On a fresh server, `lurk; go 32; go den` is safe. `stop` on rock 32 answers `You keep still.`, and Mabel spots you in the next tick.
11. **A verdict doesn't say that it looks only 60 ticks past the last step.** On a fresh server, after `sketch s 54`, `try wear s; wait 1; go 54; paint 5 a1:b1 plum` says just `You get through, with an alarm of 40.`, as it would if keeping still were safe for ever. Mabel spots you 64 ticks after the last step.
12. **A `try` with a slip before its orders leaves the older rehearsal.** After `try go 31`, the line `; try go 32` is refused as no command, and `do` plans `go 31`. A no-break space after `try` does the same.
13. **The last place doesn't come with its minute for a name.** With 199 players on, a client that had been at the prompt for 7 s got `! The reef is full.` when another connected, and the later one took the place. This is the server library's default.

The ticket "Stop losing disguises and crabs without a word" has since closed 1, 5, 10 and 11, and 3 apart from SIGHUP. The owner is leaving the others as they are.
