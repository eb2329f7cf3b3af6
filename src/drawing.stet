// Draws rocks and skins as lines of text. Each cell is two characters wide, so it looks square.
import ./sight { Rock }
import ./skin { Color }

// Whether the client's terminal is sent color codes.
pub type Ink = plain | colored

// The paper and the pen are among a terminal's 256 colors.
data Look { glyph: Str, paper: u8, pen: u8 }

table look_of(color: Color?) -> Look {
  some(:sand)  => Look { glyph: "..", paper: 222, pen: 179 }
  some(:slate) => Look { glyph: "##", paper: 238, pen: 240 }
  some(:moss)  => Look { glyph: "%%", paper: 64, pen: 70 }
  some(:coral) => Look { glyph: "**", paper: 166, pen: 208 }
  some(:chalk) => Look { glyph: "oo", paper: 255, pen: 252 }
  some(:plum)  => Look { glyph: "==", paper: 54, pen: 91 }
  some(:pink)  => Look { glyph: "@@", paper: 211, pen: 218 }
  none         => Look { glyph: "))", paper: 23, pen: 36 }
}

// Draws one cell, or weed for none.
pub fn swatch(color: Color?, ink: Ink) -> Text {
  look = look_of(color)
  match ink {
    :plain => look.glyph
    :colored => "\u{1b}[48;5;{look.paper};38;5;{look.pen}m{look.glyph}\u{1b}[0m"
  }
}

pub fn legend(ink: Ink) -> Text {
  colors = Color.all.map(color => "{swatch(color, ink)} {color.name}")
  "{colors.join("  ")}  {swatch(none, ink)} weed\n"
}

// Every line is as wide as the first.
pub fn grid(cells: Rock, ink: Ink) -> List<Text> {
  var lines: List<Text> = ["  a b c d e f g h "]
  for y in 0..skin.height {
    row = cells[y * skin.width..(y + 1) * skin.width]
    lines.push("{y + 1} {row.map(color => swatch(color, ink)).join("")}")
  }

  lines
}

pub fn page(lines: [Text]) -> Text { lines.map(line => "{line.trim_end()}\n").join("") }

test "no two colors look alike, or like weed" (ink: Ink) {
  expect Set.of(Color.all.map(color => swatch(color, ink)) + [swatch(none, ink)]).size == 8
}
