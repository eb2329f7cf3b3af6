// Draws a skin beside a rock, with the edges that a fish would see between them.
import ./drawing { Ink }
import ./notation
import ./sight { Edge, Flaw, Rock }
import ./skin { Picture, Skin, X, Y }

const gap = "    "

// The rock and the skin are on the left, the edges in the middle and the stack on the right.
pub fn draw(worn: Skin, rock: Rock, ink: Ink) -> Text {
  picture = worn.picture()
  left = drawing.grid(rock, ink) + drawing.grid(sight.uncovered(picture), ink)
  middle = diagram(picture, rock, ink)
  right = stack(worn)

  var lines: List<Text> = ["  rock, then skin {gap}   edges that stand out    {gap}patches"]
  for at, line in left {
    lines.push("{line}{gap}{middle[at]}{gap}{right.get(at) else ""}")
  }

  drawing.page(lines) + drawing.legend(ink)
}

// The top patch comes first.
fn stack(worn: Skin) -> List<Text> {
  var lines = List<Text>()
  for slot in reverse 0..skin.max_patches {
    lines.push(notation.change_text(skin.Change { slot, patch: worn.slots[slot] }))
  }

  lines
}

// Spreads the cells out to make room for the edges. A cell that matches is left blank.
fn diagram(picture: Picture, rock: Rock, ink: Ink) -> List<Text> {
  edges = sight.flawed_edges(picture, rock)
  var lines: List<Text> = ["   a  b  c  d  e  f  g  h  "]
  for y in 0..=skin.height {
    var above = "  ", beside = "{y + 1} "
    for x in 0..=skin.width {
      above.add(".")
      beside.add(if edges.has(Edge { x, y, side: :left }) { "|" } else { " " })
      if x == skin.width { break }
      above.add(if edges.has(Edge { x, y, side: :top }) { "--" } else { "  " })
      if y < skin.height { beside.add(mismatch(picture, rock, y * skin.width + x, ink)) }
    }

    lines.push(above)
    if y < skin.height { lines.push(beside) }
  }

  lines
}

fn mismatch(picture: Picture, rock: Rock, cell: Int, ink: Ink) -> Text {
  color = rock[cell] else return drawing.swatch(none, ink)
  if color == picture[cell] { "  " } else { drawing.swatch(picture[cell], ink) }
}

table meaning(flaw: Flaw) -> Str {
  :outline => "Your outline showed"
  :extra   => "You had edges that the rock doesn't"
  :missing => "You smoothed over the rock's edges"
  :tinted  => "Your edges were the wrong colors"
}

// Names every edge that stands out, with a line for each kind of flaw.
pub fn list_edges(worn: Skin, rock: Rock) -> Text {
  picture = worn.picture()
  edges = sight.flawed_edges(picture, rock)
  var text = ""
  for flaw in Flaw.all {
    named = edges.filter(edge => sight.flaw(picture, rock, edge) == flaw).map(edge_text)
    if not named.is_empty() { text.add("{meaning(flaw)}: {named.join(" ")}\n") }
  }

  text
}

// Names the cells on each side, as in c3|d3 or c3/c4. At the skin's rim there's only one.
fn edge_text(edge: Edge) -> Text {
  here = cell_name(edge.x, edge.y)
  match edge.side {
    :left => "{cell_name(edge.x - 1, edge.y)}|{here}"
    :top => "{cell_name(edge.x, edge.y - 1)}/{here}"
  }
}

fn cell_name(x: Int, y: Int) -> Text {
  notation.cell_text(X.of(x) else return "", Y.of(y) else return "")
}
