# A Few Patches of Skin

This is a game of camouflage for up to 200 players, who connect with a plain line client. You're an octopus on a shared reef, and your aim is to catch crabs and bring them home to the den without being spotted by the groupers overhead. You hide by imitating the rock that you're on, but your skin is painted by just five rectangles, and in each tick you can only swim to the next rock or change one of them. The rocks get more detailed as you go east, and the crabs more plentiful. Crabs that you've banked buy other players' disguises.

To start a server, build it and run it:

    stet build
    tmp/main --listen 127.0.0.1:7000

`--tick` sets the pace, which is 2s unless you change it, and `--seed` chooses the reef, which is 1.

## A first hunt

This hunt is on seed 1, and lines that begin with `>` are what you type. It shows a server that hasn't ticked yet. Some of it depends on the tick: where the groupers and nests are, the last two columns of `try` and its verdict, the lengths of the lurks, the counts of steps, and who eyes you with what alarm. The rocks and their numbers of edges never change.

Connect with `nc 127.0.0.1 7000`, give a name and look at the map.

```
A Few Patches of Skin
What is your name?
> ann
Welcome, ann. You're a bare pink octopus, safe in the den.
…
> map
…
20..   21##   22oo   23oo   24..   25..   26..   27..   28..   29..
                     c                                  G
30()   31oo   32oo   33oo   34oo   35##   36==   37##   38##   39##
@                                  cc
…
```

You are the `@`, each `G` is a grouper, and rock 35 has a nest of two crabs. A grouper counts the edges where you don't match your rock, and whatever it doesn't overlook adds to your alarm. At 100 you're spotted, and drop what you're carrying. `try` shows what some orders would do, without doing it.

```
> try go 33
tick  step                       rock  edges  alarm from 2, 1  watcher,   alarm
                                              or 0 rocks away  distance   after
   1  go 31                        31     56  +54  +62  +70    -              0
   2  go 32                        32     64  +62  +70  +78    Mabel 2       62
   3  go 33                        33     68  +66  +74  +82    -             52
You get through, with an alarm of 52. If you then keep still, Mabel spots you 5 ticks from now.
Type do to plan these orders.
```

Bare skin won't last, so have the helper sketch a disguise for rock 35. Then plan the whole trip. Crabs come out after five ticks on their rock, and each `lurk` keeps still for as long as the line needs to get by unspotted.

```
> sketch hunter 35
Kept hunter, with 5 of 5 patches.
Against rock 35: 13 edges.
…
> wear hunter; lurk; go 35; wait 5; lurk; go den
Planned 27 steps.
You lurk for 3 and 4 ticks.
* paint 1 all slate (26 left)
…
* go 35 (14 left)
* Bruno eyes you from 1 rock away. Alarm 77 of 100.
* You catch 2 crabs! Bring your catch home to the den.
…
* go den (plan done)
* You bank 2 crabs, and now have 2.
```

That line banks two crabs if you type it in the server's first 170 ticks, which is over five minutes, and nobody beats you to them. After that, choose another nest from the map.

**A nest can be taken away while you wait on it, and you get no news of that.** The oldest one goes every 50 ticks. If no crab comes out, look at `map` again.

## Playing on

`help` lists the commands, `rules` gives the numbers, and `color on` is worth it if your terminal has 256 colors. A reply that begins with `!` is a refusal, and a line that begins with `*` is news.

**Disguises.** `blend`, `sketch` and `hint` use the helper, which doesn't know about stripes, so you can beat it. It needs four patches for rock 31, where `design stripy 1 all chalk, 2 b2:e5 coral|slate` needs two. `why` draws the edges that a grouper last noticed on you. An edge between two cells stands out if either is the wrong color, and the skin or the rock changes color there. At the rim of the skin or beside weed, it stands out if the cell is the wrong color.

**Plans.** The groupers keep to fixed rounds, so the replies to orders and to `stop` tell you of any spotting that's coming, however far off. Orders with no `lurk` are planned even if they'll get you spotted. With a `lurk` you may be noticed, but you won't be spotted before the line is done. If no waits are safe, the line is refused, and another lurk just before the step that the refusal names may help.

**Trading.** `sell` lists a copy of a disguise, `price` changes what it costs, and `buy` pays for it with banked crabs. Your quote for a listing is the lowest price that it has had since you last typed `market`, or since you arrived if you haven't. `buy` is refused if the price is above your quote, so a seller can't raise it just as you buy.

**Leaving.** There are no accounts, and nothing is saved, so a farewell prints your disguises as lines to paste in next time. You get it if you type `quit`, end your input but go on reading, or are silent for an hour. Everyone gets it if the server is stopped by SIGTERM or Ctrl-C.

## Known gaps

- You lose your disguises if your client closes, your connection breaks, or you hold up the server's output for a minute. Everyone does if the server crashes, or gets SIGKILL or SIGHUP, as when its terminal closes. A second Ctrl-C loses the farewells that haven't been sent.
- A hint suits the end of your plan, so it can make your match on the present rock worse.
- A slip before the word `try`, as in `; try go 32`, makes the line no `try` at all, so `do` still plans the one before.
- Any `market` accepts every rise in price, whether or not you read it, and `buy` doesn't say what you paid.
- Patches are hidden until you buy them, so you can pay again for a disguise that you already have. A buyer can also resell yours, or give it away.
- One client can take every place on the reef, or use up a tick's announcements so that nobody hears of your listing. On a full reef, a new connection can take the place of one that hasn't typed anything yet, even within its minute to give a name.

## What's proved

SPEC.md makes three promises, and each is proved.

1. **A motionless perfect match is never spotted,** however high its alarm was and whatever the others do. A grouper notices exactly when the visible edges that stand out, plus 20 for swimming, are more than it overlooks.
2. **No skin or disguise has more than five rectangles.** A grouper judges exactly what they paint, and a tick changes at most one of them.
3. **The helper never suggests a change that makes the match worse.** Each hint and each step of a `blend` leaves fewer edges standing out, on the skin and rock that the steps before it lead to. A sketch is never worse on its rock than the disguise that it replaces.

These rules are proved too.

- **Commands.** No line changes a skin, a place, an alarm or carried crabs, or brings on a tick. Nor does it change another player's plan, disguises or listings, or take their crabs.
- **Explanations.** `why` is about the last sighting that added to the alarm, and its sum adds up.
- **Rehearsals.** `do` plans the steps that `try` showed, from the same rock and skin, apart from the lengths of lurks. If they run undisturbed, each tick has the step, rock and edges that were rehearsed. A forecast of watchers and alarms comes true if its steps are planned in the same tick, and the player doesn't `stop`.
- **Warnings.** After orders, `do` or `stop`, the game works out a warning exactly when a spotting is coming, and the reply ends with it. If there's none, the player isn't spotted until their plan changes.
- **Lurks.** Once a line with a lurk is planned, the player isn't spotted through its last step, unless they `stop`. The line gets the safe lengths that finish soonest, and is refused as unsafe only if none that fit are safe.
- **Crabs.** In a tick, a player loses only the crabs that they carry, and only by being spotted. They gain only a nest that they've won, and no nest has two winners.
- **Trades.** A buyer gets the disguise that was listed, and pays its seller the listed price, which is never above their quote. No line moves crabs in any other way. Only its seller can reprice or withdraw a listing.

## What's only tested

The proofs are about the game's rules, and don't rule out a panic or a hang. These parts are only tested.

- **Reading lines.** That includes the names and numbers that were typed, turning orders into steps, and that a blend's steps reach the plan unchanged.
- **Wording replies and news.** That includes the rows and the verdict of `try`, who, where and when in a warning, the step that a lurk's refusal names, the drawing in `why`, the prices in `market`, farewells and the lines that undo a change to a disguise.
- **The tick that `try` and lurks look ahead from.** The proofs about forecasts and lurks assume that it's the right one.
- **The world.** That includes growing the reef, the groupers' routes and the numbers that they overlook, the size and restocking of nests, and how good the helper is.
- **The server.** That includes the network, what a connection remembers between lines, the order of news and replies, players who act at the same time, and keeping time with 200 of them on.

## The code

- **skin**, **sight**, **groupers**, **octopus** and **helper** are the rules of camouflage. **places**, **reef** and **crabs** are the world.
- **game** is the shared state, and **ticks**, **hunts**, **market** and **quotes** are its parts. **wardrobe** holds a player's disguises.
- **forecast** looks ahead at a plan, and at keeping still after it. **lurks** turns a line's lurks into waits, with the lengths that **timing** finds.
- **talk** handles a connection, **commands** carries out a line, and **rehearsal** has `try` and `do`. **orders** and **notation** read plans and patches.
- **views**, **warnings**, **comparison**, **drawing**, **news** and **help** write what players see.

A module's tests are in the .tests file beside it, and type their lines through `Play.send` in src/helpers.tests. src/main.tests goes through a connection, and plays the first hunt from this page. test/run.stet fills the built server. NOTES.md has the rules that this page leaves out.
