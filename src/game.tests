import ./helper
import ./helpers { Play }

// Rock 23 has one crab, and this matches it perfectly.
const dress_for_23 = "paint 1 all chalk; paint 2 b2:e4 coral; paint 3 d2:f3 moss|plum"

// After three ticks of painting, this slips past the groupers and arrives at tick 24.
const sneak_to_23 = "wait 17; go 23"

// No ticks pass, and the groupers judge each step from where they start.
pub fn finish_plan_as_at_tick_0(edit game: Game, name: Name) {
  while not game.octopus(name).plan.is_empty() {
    _ = game.players.at_to_edit(name).octopus.tick(game.reef, 0)
  }
}

// ## News

test "a player who stops reading is told that news was lost" {
  var game = Game(1)
  game.join("ann")
  for _ in 0..1000 {
    game.tick()
    game.join("bo")
    game.leave("bo")
  }

  text = game.take_news("ann")
  expect text.size < max_news_size + 100
  expect text.starts_with("* You fell behind") and text.ends_with("* bo drifts away.\n")
  expect not game.has_news("ann")
}

test "the news gives the alarm as it stands, at each tick until a player is spotted" {
  var play = Play(["ann"]), warnings = 0
  _ = play.send("ann", "paint 1 all chalk; go 31")
  while play.game.players.at("ann").last_sighting?.is_spotted != true {
    before = play.game.octopus("ann").alarm
    play.pass(1)
    alarm = play.game.octopus("ann").alarm
    expect play.game.take_news("ann").contains("Alarm {alarm} of 100.") == (alarm > before)
    if alarm > before { warnings += 1 }
  }

  expect warnings >= 3
}

test "a player is told when a grouper comes in sight, and when the last one has gone" {
  var play = Play(["ann"]), was_watched = false, all_clears = 0
  _ = play.send("ann", "{dress_for_23}; {sneak_to_23}")
  for _ in 0..200 {
    play.pass(1)
    heard = play.game.take_news("ann")
    is_watched = groupers.watcher(play.game.octopus("ann").pose.place, play.game.now) is not none
    expect heard.contains("No grouper can see you now.") == (was_watched and not is_watched)
    if not heard.contains("eyes you") {
      expect heard.contains("and hasn't noticed you.") == (is_watched and not was_watched)
    }

    if was_watched and not is_watched { all_clears += 1 }
    was_watched = is_watched
  }

  expect all_clears >= 3
}

// ## Crabs

test "a crab is caught after five ticks of waiting, and banked in the den" {
  var play = Play(["ann"])
  _ = play.send("ann", "{dress_for_23}; {sneak_to_23}")
  play.pass(24 + 4)
  expect play.game.octopus("ann").pose.place == 23 and play.game.octopus("ann").carried == 0

  play.pass(1)
  expect play.game.octopus("ann").carried == 1 and play.game.nests.count_at(23) == 0
  expect play.game.take_news("ann").contains("* You catch 1 crab!")

  _ = play.send("ann", "go n w w w den")
  play.pass(6)
  expect play.game.octopus("ann").carried == 0 and play.game.octopus("ann").banked == 1
  expect play.game.take_news("ann").contains("* You bank 1 crab, and now have 1.")
}

test "being spotted costs the crabs that are carried" {
  var play = Play(["ann"])
  _ = play.send("ann", "{dress_for_23}; {sneak_to_23}; wait 5; paint 5 all pink")
  play.pass(50)
  expect play.game.take_news("ann").contains("You drop 1 crab, and jet back to the den.")
  expect play.game.octopus("ann").carried == 0 and play.game.octopus("ann").banked == 0
}

test "of two who wait on a rock, only the better disguised gets the crab" {
  (better, worse) = each(("ann", "bo"), ("bo", "ann"))
  var play = Play(["ann", "bo"])
  _ = play.send(better, "{dress_for_23}; wait 17; go 23")
  _ = play.send(worse, "{dress_for_23}; paint 4 h6 moss; wait 16; go 23")
  play.pass(30)
  expect play.game.octopus(better).carried == 1 and play.game.octopus(worse).carried == 0
  expect play.game.take_news(worse).contains("* {better} beats you to the crabs.")
}

test "between equal disguises, a crab goes to the first name, whoever joined first" {
  var play = Play(each(["ann", "bo", "cy"], ["cy", "bo", "ann"]))
  for name in ["bo", "ann", "cy"] { _ = play.send(name, "{dress_for_23}; {sneak_to_23}") }
  play.pass(30)
  expect ["ann", "bo", "cy"].map(name => play.game.octopus(name).carried) == [1, 0, 0]
}

test "nests keep coming to an octopus that stays put, and it catches each of them once" {
  var play = Play(["ann"]), nests = copy play.game.nests, caught = 0
  _ = play.send("ann", "{dress_for_23}; wait {each(17, 18)}; go 23")
  for _ in 0..3000 {
    play.pass(1)
    me = play.game.octopus("ann")
    if me.pose.place == 23 and me.still_ticks >= 5 { caught += nests.raid(23) }
    nests.restock(play.game.now, 1)
    expect play.game.nests.rocks == nests.rocks and me.carried == caught
  }

  expect caught > 1
}

// ## Balance

// Goes to a rock, waits there as if for a crab, and comes home. Returns false if it was spotted. A
// careful octopus moves only when the next rock will be unwatched for a while, and then changes
// into the helper's sketch of it. The other kind stays bare and never waits.
fn survives_trip(start: Size, goal: Place, is_careful: Bool) -> Bool {
  var play = Play(["ann"]), target = goal
  play.pass(start)
  for _ in 0..1000 {
    me = copy play.game.octopus("ann")
    if play.game.players.at("ann").last_sighting?.is_spotted == true { return false }
    if me.pose.place == goal and me.still_ticks >= 5 { target = places.den }
    if me.pose.place == places.den and target == places.den { return true }

    next = places.next_toward(me.pose.place, target)
    if me.plan.is_empty() and next != me.pose.place {
      if not is_careful {
        _ = play.send("ann", "go {next}")
      } else if me.alarm <= 10
          and [1, 2, 3].all(soon => groupers.watcher(next, play.game.now + soon) is none) {
        play.game.keep_disguise("ann", "next", helper.sketch(Skin {}, play.game.reef.rock(next)))
        _ = play.send("ann", "go {next}; wear next")
      }
    }

    play.pass(1)
  }

  panic("the groupers never left a gap")
}

test "the middle of the reef can be reached with disguises and patience, and seldom without" {
  var careful = 0, careless = 0
  for trip in 0..20 {
    goal = 15 + trip % 5 * 10
    if survives_trip(7 * trip, goal, is_careful: true) { careful += 1 }
    if survives_trip(7 * trip, goal, is_careful: false) { careless += 1 }
  }

  expect careful >= 18 and careless <= 2
}
