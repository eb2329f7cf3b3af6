// Pink cells are under weed.
fn rock_of(worn: Skin) -> Rock {
  var rock = sight.uncovered(worn.picture())
  for edit cell in rock {
    if cell == :pink { cell = none }
  }

  rock
}

fn sample_rock() -> Rock {
  rock_of(notation.parse_skin("1 all sand, 2 c2:d2 moss, 3 f4:f6 pink"))
}

fn sample_skin() -> Skin { notation.parse_skin("1 all sand, 2 c2 moss, 4 h6 plum") }

test "the drawing marks the edges where they are" {
  expect draw(sample_skin(), sample_rock(), :plain).lines()[..15]
    == """
        rock, then skin        edges that stand out        patches
        a b c d e f g h        a  b  c  d  e  f  g  h      5 none
      1 ................      .  .  .  .  .  .  .  .  .    4 h6 plum
      2 ....%%%%........    1                              3 none
      3 ................      .  .  .  .--.  .  .  .  .    2 c2 moss
      4 ..........))....    2          |..|                1 all sand
      5 ..........))....      .  .  .  .--.  .  .  .  .
      6 ..........))....    3
        a b c d e f g h       .  .  .  .  .  .  .  .  .
      1 ................    4                 ))
      2 ....%%..........      .  .  .  .  .  .  .  .  .
      3 ................    5                 ))
      4 ................      .  .  .  .  .  .  .  .--.
      5 ................    6                 ))   |==|
      6 ..............==      .  .  .  .  .  .  .  .--.
      """.lines()
}

expect list_edges(sample_skin(), sample_rock()) == """
  Your outline showed: h6| h6/
  You had edges that the rock doesn't: c2|d2 g6|h6 h5/h6
  You smoothed over the rock's edges: d1/d2 d2|e2 d2/d3

  """

test "as many edges are drawn and named as a fish counts" (worn: Skin, under: Skin) {
  rock = rock_of(under)
  glare = sight.glare(worn.picture(), rock)
  drawn = diagram(worn.picture(), rock, :plain).join("")
  expect drawn.count("|") + drawn.count("--") == glare

  named = list_edges(worn, rock)
  expect named.count("|") + named.count("/") == glare
}

test "each edge that stands out is drawn in its place and named, and no other is" (
  worn: Skin,
  under: Skin,
) {
  rock = rock_of(under)
  drawn = draw(worn, rock, :plain).lines()[2..15].map(line => line.pad_end(60)[24..49].pad_end(25))
  named = list_edges(worn, rock).words().list()
  for y in 0..=6 {
    for x in 0..=8 {
      is_left = sight.flaw(worn.picture(), rock, Edge { x, y, side: :left }) is not none
      expect (y < 6 and drawn[2 * y + 1][3 * x] == '|') == is_left
      expect named.has("{plain_name(x - 1, y)}|{plain_name(x, y)}") == is_left

      is_top = sight.flaw(worn.picture(), rock, Edge { x, y, side: :top }) is not none
      expect (x < 8 and drawn[2 * y][3 * x + 1] == '-') == is_top
      expect named.has("{plain_name(x, y - 1)}/{plain_name(x, y)}") == is_top
    }
  }
}

fn plain_name(x: Int, y: Int) -> Text {
  if 0 <= x < 8 and 0 <= y < 6 { "{"abcdefgh"[x..x + 1]}{y + 1}" } else { "" }
}
