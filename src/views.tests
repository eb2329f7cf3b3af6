import ./helpers { Play }

test "the map has everyone and every crab where they are" (seed: u8, ticks: u8, goal: Place) {
  var play = Play(["ann", "bo"], seed)
  play.pass(ticks)
  _ = play.send("bo", "go {goal}")
  play.pass(2)

  game = play.game
  lines = map(game, "bo", :plain).lines()
  for place in 10..60 {
    (line, left) = (2 * (place / 10 - 1), 7 * (place % 10))
    expect lines[line][left..left + 2] == "{place}"

    marks = lines[line + 1].pad_end(70)[left..left + 7]
    expect marks.has('@') == (place == game.octopus("bo").pose.place)
    expect marks.has('&') == (place == places.den)
    expect marks.has('G') == Grouper.all.any(it => it.place(game.now) == place)
    expect marks.count("c") == game.nests.count_at(place)
  }
}

test "the map ends with its key, the groupers' headings and how the player stands" {
  var play = Play(["ann"])
  expect play.send("ann", "map").lines().last_items(3) == [
    "@ you  & other octopuses  G grouper  c crab",
    "Mabel 12>13, Bruno 15>16, Olga 28>29",
    "You're at the den, with 40 edges showing. Alarm 0.",
  ]
}
