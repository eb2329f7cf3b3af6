# A Few Patches of Skin

You're an octopus on a shared reef, catching crabs while groupers patrol overhead. Your skin is 8 by 6 cells, painted by just five plain or striped rectangles. Each tick you can swim to the next rock or change one rectangle, and the rocks get more detailed as you go east.

    stet build
    tmp/main --listen 127.0.0.1:7000

Players connect with any line client, such as `nc 127.0.0.1 7000`. `--tick 2s` sets the pace, and `--seed 1` chooses the reef. There are no accounts, and nothing is saved, so a farewell prints your disguises as lines to paste in next time.

- **You get your wardrobe** if you type `quit`, end your input but go on reading (as some clients do on Ctrl-D), or are silent for an hour. So does everyone if the server is stopped by SIGTERM or SIGINT (Ctrl-C).
- **You lose it** if you close or kill your client, your connection breaks, or your client stops reading and holds up the server's output for a minute. So does everyone if the server crashes, or gets SIGKILL or SIGHUP, as when its terminal closes. A second Ctrl-C stops it at once, and loses any that it has yet to send.

## Playing

Type a name, and then `rules` and `help`. `color on` is worth it if your terminal has 256 colors. Replies that begin with `!` are refusals, and lines that begin with `*` are news.

    map
    try go 31; blend
    do
    design stripy 1 all chalk, 2 b2:e5 coral|slate
    show stripy 31
    sketch next 23
    try go 32; blend; go 33; wear next 3; go 23; wear next
    try wear stripy; lurk; go 23; wait 5; lurk; go den
    sell stripy 9
    price 1 2
    why

`blend`, `sketch` and `hint` use the helper, which doesn't know about stripes. It needs four patches for rock 31, where `stripy` needs two. If `save`, `design` or `sketch` changes a disguise that you already have, the reply has a line `To undo: design …`, and typing that `design` brings the old one back.

`try` shows how a sequence would look at each tick. Since the groupers' rounds are fixed, it also forecasts who will be watching and what your alarm will be, if you plan it now:

    tick  step                       rock  edges  alarm from 2, 1  watcher,   alarm
                                                  or 0 rocks away  distance   after
       1  go 31                        31     56  +54  +62  +70    -              0
       2  go 32                        32     64  +62  +70  +78    Mabel 2       62
       3  go 33                        33     68  +66  +74  +82    -             52
    You get through, with an alarm of 52. If you then keep still, Mabel spots you 5 ticks from now.

The verdict looks as far ahead as it takes, and leaves out its second sentence only if keeping still is safe for ever. The reply to orders that get through ends with that same sentence, and `stop` warns you if keeping still will get you spotted. So if those replies foretell no spotting, you're safe until you change your plan.

Orders that will get you spotted on the way are still planned, with a warning of who, where and when. To avoid that, put `lurk` anywhere in the line, as often as you like. Each one keeps still for as long as the whole line needs:

    wear stripy; lurk; go 23; wait 5; lurk; go den
    Planned 19 steps.
    You lurk for 4 and 0 ticks.

Lurks become ordinary waits, which count toward the plan's 60 steps and toward catching a crab. You may be noticed, but you won't be spotted before the line is done. You get the lengths that finish soonest, and a tie goes to the longest first lurk, then the second. If no lengths are safe, the line is refused, with the step that you can't get past, and another lurk just before that step may help. Ticks pass while you read a rehearsal, so `do` chooses the lengths afresh.

A grouper counts edges that stand out, and `why` draws and names the ones that it last saw on you. An edge stands out:
- between two cells, if either is the wrong color, and the skin or the rock changes color there
- at the rim of the skin or beside weed, if the cell is the wrong color

`sell` lists a copy of a disguise under a number, and `price NUMBER PRICE` changes what one of your listings costs. It keeps its number, its name and its copy, and everyone is told. A cut applies to the next `buy`. But if a listing has been cheaper since you last typed `market`, or since you arrived if you haven't, `buy` is refused until you look again, so a seller can't raise a price just as you buy.

## What's proved

The proofs are about the game's rules, and don't rule out a panic or a hang. What lies between those rules and a player is only tested, except where it says otherwise: the network, that a line is carried out with the names and numbers that were typed, and that replies and news show what the game worked out. That includes the prices in `market`, the rows of `try` and the drawing in `why`.

**Being seen**
- In a tick of the game, an octopus that doesn't swim, and matches every visible cell of its rock, isn't noticed or spotted, however high its alarm was and whatever the others do.
- A skin or a disguise has at most five rectangles, and the picture that a grouper judges is exactly what they paint.
- The edges that a grouper counts are those that the two rules above give, once each. Cells under weed make no difference, and a visible wrong cell always shows at least one edge.
- A rock is watched exactly when it isn't the den and a grouper is within two rocks, and the nearest one watches. Every rock but the den is watched at some time. Every 480 ticks, each rock is watched from just as far again. The groupers' routes are only tested.
- That grouper notices exactly when the edges, plus 20 for swimming, are more than it overlooks. The excess is added to the alarm, and nothing else raises it. The numbers that it overlooks are only tested.

**Ticks and commands**
- A tick takes each octopus through just the first step of its plan, and changes at most one of its rectangles. That ticks come at the set pace is only tested.
- No line that a player types changes a skin, a place, an alarm or carried crabs, and a connection can't bring on a tick.
- Nor does a line change another player's plan, disguises or listings, or take any of their crabs. No line but `stop` takes a step out of the player's own plan.

**The helper, `why` and `try`**
- Each change that the helper suggests leaves fewer edges standing out, and so does each step of a `blend`, on the skin and rock that the steps before it lead to. `hint` asks about the end of the plan. How good the helper is, and that a blend's steps reach the plan unchanged, are only tested.
- A sketch is never worse on its rock than the disguise that it replaces.
- `why` is about the last sighting that added to the alarm, with the skin and rock of that moment, and its sum adds up.
- `do` plans exactly the steps that `try` showed, from the same rock and skin, apart from the lengths of lurks. That a refused `try` leaves `do` nothing to plan is only tested.
- After a `try` that wasn't refused, `do` is refused only if that rock, that skin or the steps have changed, the plan has no room, or no lengths of its lurks are safe. A tick doesn't change the rock and skin that they start from, unless it gets the octopus spotted.
- If the steps then run undisturbed, each tick has the step, rock and edges that were rehearsed, and a grouper adds to the alarm what was rehearsed.

**Forecasts and lurks**

The first three rules assume that the game looks ahead from the right tick. For `try` and for lurks, that's only tested.
- If steps are planned in the tick that they were forecast in, and the player doesn't `stop`, each tick has the watcher and the alarm that were forecast, and the octopus is spotted just when that was forecast. The verdict that `try` draws from this, such as "You get through", is only tested.
- Once a line with a lurk is planned, the octopus isn't spotted in any tick through its last step, unless the player types `stop`.
- Such a line is refused as unsafe only if no lengths that fit are safe. Otherwise it gets the safe lengths that finish soonest, with ties going to the longest first lurk, then the second. The step that a refusal names, and that the search is quick, are only tested.
- Each lurk becomes waits, no other step changes, and the line fits in the plan. A line with no lurk is never refused as unsafe.
- After orders, `do` or `stop`, the game works out a warning exactly when a spotting is coming, during the plan or however long after it, and the reply ends with it. For orders and `do`, it begins "Warning" exactly when the spotting is during the plan. If there's no warning, the octopus isn't spotted for as long as its plan isn't changed.
- The search for that spotting always ends, and finds the tick, the rock and the grouper of the first one. That the words of a warning or a verdict give those, and that looking ahead doesn't hold up the ticks, are only tested.

**Crabs and trades**
- A newcomer has no crabs. In a tick, a player loses only the crabs that they carry, and only by being spotted. They gain only a nest that they've won.
- If anyone has waited long enough on a nest, it's emptied, and exactly one of them gets all its crabs: the best disguised, with ties going to the longest wait and then by name. The size of a nest is only tested, and so is which nests are left after the restocking in every tenth tick.
- A listing starts with the disguise and price that were offered, and its number never comes to mean another seller, name or disguise. It can be withdrawn only by its seller, and leaves with them.
- Only its seller can change a listing's price, and always can, and no line but `price` does. Changing it moves no crabs, and changes no disguise, no other listing and nothing about a player but their news. Giving the same price, or being refused, changes nothing at all.
- A buyer never pays more than the lowest price that the listing has had since their last `market`, or since they arrived if they haven't typed it. A `market` counts as soon as the game answers it, whether or not they read the answer.
- A purchase goes through exactly when the listing is someone else's and is at that lowest price, and the buyer has the banked crabs, room in their wardrobe and an unused name for it. The buyer gets the listed disguise and loses none, the seller gets the listed price from the buyer, and nobody else is touched.
- Whatever a player types, crabs move only as a listing's price, from that player to its seller, for a copy of its disguise.

The rest is only tested too. That includes growing the reef, reading `lurk` and turning `go` and `wear` into steps, the order of news and replies, farewells, the lines that undo a change to a disguise, players who act at the same time, and a full server of 200. Generated tests compare the market with a plain one, compare lurks with trying every length, and play out what `try` and `hint` print, the warnings and the lines that undo.

## The code

- **skin**, **sight**, **groupers**, **octopus** and **helper** are the rules of camouflage. **places**, **reef** and **crabs** are the world.
- **game** is the shared state, and **ticks**, **hunts** and **market** are its parts. **wardrobe** holds a player's disguises.
- **forecast** looks ahead at a plan, and at keeping still after it. **lurks** turns a line's lurks into waits, with the lengths that **timing** finds.
- **talk** handles a connection, **commands** carries out a line, and **orders** and **notation** read plans and patches.
- **views**, **comparison**, **drawing**, **rehearsal**, **news** and **help** write what players see.
