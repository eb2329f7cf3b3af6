# Reviews

## 2027-01-07, at 7e1e9b0

**No bug found.** All of this was tried on the built server, over real sockets:
- Four players for 1,000 ticks on each of three seeds, beside a separate model of the rules. They agreed on edges, `why`, hints, alarms, forecasts, verdicts, warnings, the lengths of lurks, catches, and the market with its changing prices.
- 1,500 random lines with lurks, for the shortest wait and the step that a refusal names.
- Odd numbers, names and bytes, lines of 512 and 513 bytes, a full plan, and the examples in README.md.
- 200 players with full wardrobes and 1,000 listings, a client that never reads, an endless line, and 50 clients flooding the heaviest lines. Another player's slowest reply took 0.24 s, and at least 57 of 60 ticks came.
- 300,000 listings made, repriced and withdrawn, and 6,000 visits. Memory stayed under 5 MB.
- Shutdowns when idle, full, flooded and partway through a line. Everyone got their wardrobe.

The minute for a name and the hour of silence weren't tried, beyond reading their tests.

### For the owner to decide
NOTES.md or README.md allows each of these, but each could hurt a player. All were seen on seed 1.

1. **A paid-for disguise can be overwritten without a word.** After `buy 1 mine`, `save mine` answers `Kept mine, with 4 of 5 patches.`, just as for a new name, and the bought patches are gone. By NOTES.md, `design` and `sketch` can change it too.
2. **Any `market` accepts every rise in price, read or not.** bob sees number 1 at 0 crabs, and ann types `price 1 1`. bob sends `market 59` and `buy 1 mine` together, and pays his only crab. The listing isn't marked as dearer, though it may be one of 1,000, and `Bought, and kept as mine.` doesn't say what he paid.
3. **Only `quit`, a shutdown or the hour of silence returns a wardrobe.** A client that ends its input but is still reading, as some do on Ctrl-D, is sent nothing. Nor is anyone if the server gets SIGHUP, as when its terminal closes.
4. **One client can shut out or drown out the others.** After 200 connections from one address gave names, the next got `! The reef is full.` And once one player's listing and prices had used up a tick's announcements, another's `sell` and `price` were never announced, and she wasn't told so.
5. **A line with a `lurk` gives no warning of what comes just after it.** On a fresh server, `lurk; go 32` answers `Planned 2 steps.` and `You lurk for 0 ticks.` Mabel spots the player one tick after the last step. Only `try` says so.
6. **A hint can make the present match worse,** which SPEC.md rules out if "current" means now. With a perfect match in the den and `wait 20; go 31` planned, `hint` gives `After your plan: paint 2 c2:e5 slate`. After `stop`, that change takes the den from 0 edges to 21.
