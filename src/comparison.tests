// Pink cells are under weed.
fn rock_of(worn: Skin) -> Rock {
  var rock = sight.uncovered(worn.picture())
  for edit cell in rock {
    if cell == :pink { cell = none }
  }

  rock
}

fn sample_rock() -> Rock {
  rock_of(notation.parse_skin("1 all sand, 2 c2:d2 moss, 3 f4:f6 pink"))
}

fn sample_skin() -> Skin { notation.parse_skin("1 all sand, 2 c2 moss, 4 h6 plum") }

test "the drawing marks the edges where they are" {
  expect draw(sample_skin(), sample_rock(), :plain).lines()[..15]
    == """
        rock, then skin        edges that stand out        patches
        a b c d e f g h        a  b  c  d  e  f  g  h      5 none
      1 ................      .  .  .  .  .  .  .  .  .    4 h6 plum
      2 ....%%%%........    1                              3 none
      3 ................      .  .  .  .--.  .  .  .  .    2 c2 moss
      4 ..........))....    2          |..|                1 all sand
      5 ..........))....      .  .  .  .--.  .  .  .  .
      6 ..........))....    3
        a b c d e f g h       .  .  .  .  .  .  .  .  .
      1 ................    4                 ))
      2 ....%%..........      .  .  .  .  .  .  .  .  .
      3 ................    5                 ))
      4 ................      .  .  .  .  .  .  .  .--.
      5 ................    6                 ))   |==|
      6 ..............==      .  .  .  .  .  .  .  .--.
      """.lines()
}

expect list_edges(sample_skin(), sample_rock()) == """
  Your outline showed: h6| h6/
  You had edges that the rock doesn't: c2|d2 g6|h6 h5/h6
  You smoothed over the rock's edges: d1/d2 d2|e2 d2/d3

  """

test "as many edges are drawn and named as a fish counts" (worn: Skin, under: Skin) {
  rock = rock_of(under)
  glare = sight.glare(worn.picture(), rock)
  drawn = diagram(worn.picture(), rock, :plain).join("")
  expect drawn.count("|") + drawn.count("--") == glare

  named = list_edges(worn, rock)
  expect named.count("|") + named.count("/") == glare
}
