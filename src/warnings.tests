import random { Rng }
import ./game { Game }
import ./helpers { Play, ready_to_hunt }
import ./names { Name }
import ./notation
import ./octopus { Pose }
import ./places { Place }

const test_reef = Reef(1)

// ## Orders

test "orders that will get a player spotted are planned, with a warning" {
  var play = ready_to_hunt()
  expect play.send("ann", "wear s; go 23; wait 5; go den")
    == "Planned 15 steps.\nWarning: Mabel spots you on rock 22 in 12 ticks.\n"
  expect play.plan_size("ann") == 15
}

test "a warning covers the earlier plan and the last step, and takes the place of any other" {
  var play = ready_to_hunt()
  expect play.send("ann", "go 35")
    == "Planned 5 steps.\nIf you then keep still, Bruno spots you 10 ticks from now.\n"
  expect play.send("ann", "go 36")
    == "Planned 1 step.\nWarning: Bruno spots you on rock 36 in 6 ticks.\n"

  play.pass(5)
  expect play.send("ann", "go 35")
    == "Planned 1 step.\nWarning: Bruno spots you on rock 36 in 1 tick.\n"
}

test "orders that get through say so if keeping still afterward gets the player spotted" {
  var play = ready_to_hunt()
  line = each("lurk; go 32", "do")
  _ = play.send("ann", "try lurk; go 32")
  expect play.send("ann", line)
    == "Planned 2 steps.\nYou lurk for 0 ticks.\nIf you then keep still, Mabel spots you 3 ticks from now.\n"

  play = ready_to_hunt()
  expect play.send("ann", "go 31")
    == "Planned 1 step.\nIf you then keep still, Mabel spots you 38 ticks from now.\n"

  play = ready_to_hunt()
  expect play.send("ann", "go 32; wait 1")
    == "Planned 3 steps.\nWarning: Mabel spots you on rock 32 in 3 ticks.\n"
}

test "nothing is foretold to a player who will be noticed, but never spotted" {
  var play = ready_to_hunt()
  _ = play.send("ann", "forget s")
  _ = play.send("ann", "sketch s 22")
  expect play.send("ann", "wear s; lurk; go 22") == "Planned 8 steps.\nYou lurk for 0 ticks.\n"
  expect real_spotting(play.game, "ann") is none
  play.pass(100)
  expect play.game.take_news("ann").count("eyes you") > 5
  expect play.send("ann", "look").starts_with("Against rock 22: 17 edges.")

  play = ready_to_hunt()
  expect play.send("ann", "go 31; blend") == "Planned 5 steps.\n"
}

// ## Stopping

test "stop drops the plan, and warns each time if keeping still gets the player spotted" {
  var play = ready_to_hunt()
  expect play.send("ann", "stop") == "You keep still.\n"
  expect play.send("ann", "lurk; go 32; go den") == "Planned 4 steps.\nYou lurk for 0 ticks.\n"
  play.pass(2)
  for _ in 0..2 {
    expect play.send("ann", "stop")
      == "You keep still.\nWarning: Mabel spots you on rock 32 in 1 tick.\n"
    expect play.plan_size("ann") == 0
  }
}

test "stop warns of a spotting that's hundreds of ticks off" {
  var play = Play(["ann"])
  play.pass(19)
  for line in ["sketch it 45", "design it 5 f4:f6 coral", "wear it; go 40 45"] {
    _ = play.send("ann", line)
  }

  // Bruno would notice 18 edges in tick 19, so it gets there with the groupers held at their start.
  game.finish_plan_as_at_tick_0(edit play.game, "ann")
  me = copy play.game.octopus("ann")
  expect me.pose.place == 45 and me.pose.glare(play.game.reef) == 18 and me.alarm == 0
  expect play.send("ann", "stop")
    == "You keep still.\nWarning: Bruno spots you on rock 45 in 253 ticks.\n"
  play.pass(252)
  expect not play.game.take_news("ann").contains("spots you")
  play.pass(1)
  expect play.game.take_news("ann").contains("Bruno spots you!")
}

// ## Verdicts

test "a verdict says what keeping still at the end would do" {
  var play = ready_to_hunt()
  expect play.send("ann", "try go 33").contains(
    "\nYou get through, with an alarm of 52. If you then keep still, Mabel spots you 5 ticks from now.\n"
  )
  expect play.send("ann", "try go 32; go den").contains("\nYou get through, with an alarm of 42.\n")
}

test "a verdict foretells a spotting that comes long after the last step" {
  var play = ready_to_hunt()
  _ = play.send("ann", "forget s")
  _ = play.send("ann", "sketch s 54")
  later = "If you then keep still, Mabel spots you 77 ticks from now.\n"
  expect play.send("ann", "try wear s; wait 1; go 54; paint 5 a1:b1 plum")
    .contains("\nYou get through, with an alarm of 40. {later}")

  expect play.send("ann", "do") == "Planned 13 steps.\n{later}"
  play.pass(76)
  expect not play.game.take_news("ann").contains("spots you")
  play.pass(1)
  expect play.game.take_news("ann").contains("Mabel spots you!")
}

test "a verdict foretells the same far-off spotting, whenever the player arrives" {
  changes = ["1 all sand", "2 g3:h5 plum", "3 b2:f4 coral"]
  steps = changes.map(it => Step.paint(notation.parse_change(it.words().list()))) + [Step.swim(27)]

  // Olga spots this at tick 66, whether it arrives at tick 6 or at tick 5.
  expect verdict(Octopus(), steps, test_reef, 2).ends_with("Olga spots you 64 ticks from now.\n")
  expect verdict(Octopus(), steps, test_reef, 1)
    == "You get through, with an alarm of 23. If you then keep still, Olga spots you 65 ticks from now.\n"
}

// ## Against real ticks

// Gives a copy of the octopus real ticks, through its plan and three of the groupers' full cycles.
fn real_spotting(game: Game, name: Name) -> Spotting? {
  var me = copy game.octopus(name)
  for ticks in 1..=60 + 3 * 480 {
    if me.tick(game.reef, game.now + ticks).sighting is some(seen) and seen.is_spotted {
      return Spotting { grouper: seen.watcher.grouper, place: seen.pose.place, ticks }
    }
  }

  none
}

fn plain_spotting(spotting: Spotting) -> Text {
  "{spotting.grouper.title} spots you on rock {spotting.place} in {spotting.ticks.with_noun("tick", "ticks")}"
}

fn plain_if_still(spotting: Spotting) -> Text {
  "If you then keep still, {spotting.grouper.title} spots you {spotting.ticks.with_noun("tick", "ticks")} from now."
}

// The reply to orders or a `stop` ends with the spotting that's really coming, and tells of no
// other.
pub fn check_warning(reply: Str, game: Game, name: Name) {
  spotting = real_spotting(game, name)
  expect reply.count("spots you") == if spotting is none { 0 } else { 1 }
  if spotting is some(it) {
    is_warned = reply.starts_with("You keep still") or it.ticks <= game.octopus(name).plan.size
    expect reply.ends_with(
      if is_warned { "\nWarning: {plain_spotting(it)}.\n" } else { "\n{plain_if_still(it)}\n" }
    )
  }
}

// Orders that end on a rock with 15 to 24 edges showing, which the groupers may be slow to spot.
fn near_miss(edit play: Play, edit rng: Rng) -> Text {
  play.pass(rng.below(480))
  place: Place = 10 * rng.between(1, 5) + rng.between(1, 5)
  _ = play.send("ann", "sketch it {place}")
  for _ in 0..20 {
    if 15 <= Pose { place, skin: play.game.wardrobe("ann").get("it") }.glare(play.game.reef) <= 24 {
      break
    }

    corners = [0, 1].map(_ => notation.cell_text(rng.below(8), rng.below(6)))
    _ = play.send("ann", "design it 5 {corners.join(":")} plum")
  }

  "wear it; wait {rng.below(10)}; go {place}"
}

test "what's foretold of keeping still is what really happens, however far off" {
  set_time_limit(120s)
  var rng = random.new(1), late = 0, safe = 0
  for _ in 0..1000 {
    var play = ready_to_hunt()
    line = near_miss(edit play, edit rng)
    shown = play.send("ann", "try {line}")
    check_warning(play.send("ann", "do"), play.game, "ann")

    verdict = shown.lines()[shown.lines().size - 2]
    match real_spotting(play.game, "ann") {
      none => {
        expect verdict.starts_with("You get through") and not verdict.contains("spots you")
        safe += 1
      }
      some(spotting) if spotting.ticks <= play.plan_size("ann") =>
        expect verdict == "{plain_spotting(spotting)}."
      some(spotting) => {
        expect verdict.starts_with("You get through")
          and verdict.ends_with(". {plain_if_still(spotting)}")
        if spotting.ticks > play.plan_size("ann") + 60 { late += 1 }
      }
    }

    play.pass(rng.below(play.plan_size("ann") + 10))
    check_warning(play.send("ann", "stop"), play.game, "ann")
  }

  expect late >= 3 and safe >= 10
}
