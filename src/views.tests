test "the map has everyone and every crab where they are" (seed: u8, ticks: u8, goal: Place) {
  var game = Game(seed)
  for name in ["ann", "bo"] { game.join(name) }
  for _ in 0..ticks { game.tick() }
  _ = game.plan("bo", game.cues_for("bo", "go {goal}"))
  for _ in 0..2 { game.tick() }

  lines = map(game, "bo", :plain).lines()
  for place in 10..60 {
    (line, left) = (2 * (place / 10 - 1), 7 * (place % 10))
    expect lines[line][left..left + 2] == "{place}"

    marks = lines[line + 1].pad_end(70)[left..left + 7]
    expect marks.has('@') == (place == game.octopus("bo").pose.place)
    expect marks.has('&') == (place == places.den)
    expect marks.has('G') == Grouper.all.any(it => it.place(game.now) == place)
    expect marks.count("c") == game.nests.count_at(place)
  }
}
