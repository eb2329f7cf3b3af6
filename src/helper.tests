import ./game { Game }
import ./helpers { Play, stripy }
import ./notation
import ./places { Place }
import ./reef { Reef }
import ./warnings

test "a rock of a few plain blocks is matched perfectly" {
  picture = notation.parse_skin("1 all sand, 2 b2:d4 moss, 3 f5:h6 plum").picture()
  rock: Rock = sight.uncovered(picture)
  expect glare_of(blended(Skin {}, rock), rock) == 0
}

test "every change of a blend improves on the one before" (worn: Skin, seed: u8, place: Place) {
  rock = Reef(seed).rock(place)
  var current = worn
  for change in blend(worn, rock) {
    expect glare_of(current.after(change), rock) < glare_of(current, rock)
    current = current.after(change)
  }
}

test "the helper takes away at least half of the edges on every rock, but not all on most" {
  reef = Reef(1)
  var imperfect = 0
  for place in 10..60 {
    rock = reef.rock(place)
    glare = glare_of(blended(Skin {}, rock), rock)
    expect 2 * glare <= glare_of(Skin {}, rock)
    if glare > 0 { imperfect += 1 }
  }

  expect imperfect > 25
}

test "a sketch starts over where a blend is stuck, but keeps handiwork that it can't beat" {
  reef = Reef(1)
  from_50 = sketch(Skin {}, reef.rock(50))
  expect glare_of(blended(from_50, reef.rock(51)), reef.rock(51)) > 20
  expect glare_of(sketch(from_50, reef.rock(51)), reef.rock(51)) == 0

  striped = notation.parse_skin(stripy)
  expect sketch(striped, reef.rock(31)) == striped
}

// ## What players read

fn warning_for_ann(game: Game) -> Text {
  warnings.after_orders(game.octopus("ann"), game.reef, game.now)
}

test "a hint, typed back in, takes the match to just where it said" (worn: Skin, place: Place) {
  var play = Play(["ann"])
  play.game.keep_disguise("ann", "it", worn)

  // After a blend, the helper has no hint left to give.
  _ = play.send("ann", "wait; wear it; go {place}; {each("", "blend")}")
  before = play.game.octopus("ann").planned_pose().glare(play.game.reef)
  hint = play.send("ann", "hint").trim_prefix("After your plan: ").trim_suffix(".\n")
  (line, promise) = hint.cut_text(" would take you from ")
  if promise is none {
    expect play.send("ann", "blend") == "Planned 0 steps.\n{warning_for_ann(play.game)}"
    return
  }

  reply = play.send("ann", line)
  expect reply == "Planned 1 step.\n{warning_for_ann(play.game)}"
  after = play.game.octopus("ann").planned_pose().glare(play.game.reef)
  expect after < before and promise == "{before.with_noun("edge", "edges")} to {after}"
}

test "a hint says so if the helper is stuck short of a perfect match" {
  var play = Play(["ann"])
  expect play.send("ann", "go 35; blend") == "Planned 10 steps.\n"
  expect play.send("ann", "hint")
    == "After your plan: The helper can't improve on 13 edges. Perhaps you can.\n"
}

test "a sketch is fitted to the rock that was named" (draft: Skin, place: Place) {
  var play = Play(["ann"])
  play.game.keep_disguise("ann", "it", draft)
  _ = play.send("ann", "sketch it {place}")
  expect play.game.wardrobe("ann").get("it") == sketch(draft, play.game.reef.rock(place))
}
