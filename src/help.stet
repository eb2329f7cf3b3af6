// What the server tells a new player.
import ./crabs
import ./groupers
import ./octopus
import ./skin

pub fn welcome(name: Str) -> Text {
  """
    Welcome, {name}. You're a bare pink octopus, safe in the den.
    The crabs (c) are out among the groupers (G). Catch some, and bring them home.
    To get started:  map    look 31    try go 31; blend    do    rules    help

    """
}

pub fn commands() -> Text {
  """
    Looking
      map                   the reef, with its crabs and groupers
      look [ROCK]           your skin against your rock, or another
      hint                  one change that would improve your match
      why                   the edges that last caught a grouper's eye
      who                   the players and their crabs
    Orders, which take a tick for each step. Join several with ;
      go n e e, go 34       swim by the compass, or to a rock (east or west first), or go den
      paint 2 b2:e4 moss    set slot 2. The area can also be one cell, or all
      paint 2 all moss-sand stripes across, and moss|sand for stripes down
      paint 2 none          empty slot 2
      blend                 follow the helper's hints until it has no more
      wear NAME [SLOT...]   put on a disguise, or just these slots of it, in this order
      wait [TICKS]          keep still
      lurk                  keep still for as long as the whole line needs to get by unspotted
    Plans
      try ORDERS, then do   rehearse some orders with a forecast, and then plan them
      plan, stop            list your plan, or drop it
    Disguises, which take no time to prepare
      design NAME 1 all sand, 2 a1:c3 plum     make one, or change some of its slots
      sketch NAME ROCK      have the helper fit one to a rock
      save NAME             keep what you're wearing
      show NAME [ROCK]      see one against a rock
      wardrobe, forget NAME list them, or throw one out
    Trading
      market [ROCK]         what's for sale, and how well it matches
      sell NAME PRICE       offer copies for banked crabs, until you unsell NUMBER
      price NUMBER PRICE    change what one of your listings costs
      buy NUMBER NAME       buy a copy, and call it NAME. If its price went up, type market first
    And: color on, color off, rules, quit

    """
}

pub fn rules() -> Text {
  """
    Your skin is {skin.width} by {skin.height} cells, painted by {skin.max_patches} slots of one rectangle each. Higher slots cover lower.
    Each tick you can swim to the next rock, change one slot or keep still.
    A grouper sees {groupers.sight_range} rocks away, and counts the edges where you don't match your rock.
    It can't see under weed or into the den. Swimming counts as {groupers.movement_glare} more edges.
    It overlooks {groupers.tolerance(2)} edges from 2 rocks away, {groupers.tolerance(1)} from 1, and {groupers.tolerance(0)} from overhead.
    The rest add to your alarm each tick. Alarm falls by {octopus.calm_per_tick} in a tick when you aren't noticed.
    At {octopus.alarm_limit} you're spotted: you drop the crabs that you carry, and flee to the den.
    Groupers keep to fixed rounds, so try can tell you who will spot you, where and when.
    Put lurk anywhere in a line, as often as you like: wear it; lurk; go 34; wait 5; lurk; go den
    Each lurk becomes waits, chosen so that you finish soonest unspotted. You may still be noticed.
    If no waits that fit in a plan's {octopus.max_plan_size} steps are safe, the line is refused. do chooses them afresh.
    Stay on a crab's rock for {crabs.ambush_ticks} ticks to catch it. You can paint while you wait.
    The helper doesn't know about stripes, so you can do better than it does.
    A blend can get stuck on the last rock's patches. To go far, sketch each rock, and wear that.

    """
}
