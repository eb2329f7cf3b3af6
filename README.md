# A Few Patches of Skin

You're an octopus on a shared reef, catching crabs while groupers patrol overhead. Your skin is 8 by 6 cells, painted by just five plain or striped rectangles. Each tick you can swim to the next rock or change one rectangle, and the rocks get more detailed as you go east.

    stet build
    tmp/main --listen 127.0.0.1:7000

Players connect with any line client, such as `nc 127.0.0.1 7000`. `--tick 2s` sets the pace, and `--seed 1` chooses the reef. There are no accounts, and nothing is saved: `quit` prints your disguises as lines to paste in next time.

## Playing

Type a name, and then `rules` and `help`. `color on` is worth it if your terminal has 256 colors. Replies that begin with `!` are refusals, and lines that begin with `*` are news.

    map
    try go 31; blend
    do
    design stripy 1 all chalk, 2 b2:e5 coral|slate
    show stripy 31
    sketch next 23
    try go 32; blend; go 33; wear next 3; go 23; wear next
    sell stripy 2
    why

`blend`, `sketch` and `hint` use the helper, which doesn't know about stripes. It needs four patches for rock 31, where `stripy` needs two. `try` shows how a sequence would look at each tick:

    tick  step                       rock  edges  alarm from 2, 1 or 0 rocks away
       1  go 31                        31     56  +54  +62  +70
       2  paint 1 all chalk            31     28  +6   +14  +22
       3  paint 2 c2:e5 slate          31     20  +0   +6   +14
       4  paint 3 b2:b5 coral          31     10  +0   +0   +4
       5  paint 4 d2:d5 coral          31      0  unnoticed

A grouper counts edges that stand out, and `why` draws and names the ones that it last saw on you. An edge stands out:
- between two cells, if either is the wrong color, and the skin or the rock changes color there
- at the rim of the skin or beside weed, if the cell is the wrong color

## What's proved

- An octopus that doesn't swim, and matches every visible cell of its rock, isn't noticed or spotted in that tick, however high its alarm was.
- The watching grouper notices exactly when the edges that stand out, plus 20 for swimming, are more than it overlooks. Cells under weed make no difference, and a visible wrong cell always shows at least one edge.
- The edges that are picked out for a player are all those that stand out, and as many as a grouper counts.
- No skin or disguise has more than five rectangles, and an octopus's tick changes at most one.
- Each change that the helper suggests leaves fewer edges standing out, and a sketch is never worse than the disguise that it replaces.
- In its tick, an octopus loses crabs only by being spotted, and never banked ones.
- When a purchase goes through, the buyer gets the listed disguise and loses none, the seller gets the listed price from the buyer, and nobody else is touched.

The rest is only tested. That includes which edges stand out (against a plain count), which grouper is nearest, drawing the edges, that each octopus gets one step a tick, that the helper is asked about the right rock, catching crabs, that a listing never changes, reading commands, and a full server of 200 players.

## The code

- **skin**, **sight**, **groupers**, **octopus** and **helper** are the rules of camouflage. **places**, **reef** and **crabs** are the world.
- **game** is the shared state, with its ticks and the market. **wardrobe** holds a player's disguises.
- **talk** handles a connection, **commands** carries out a line, and **orders** and **notation** read plans and patches.
- **views**, **comparison**, **drawing**, **rehearsal**, **news** and **help** write what players see.
