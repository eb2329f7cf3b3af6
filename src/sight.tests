import ./notation

fn picture_of(text: Str) -> Picture { notation.parse_skin(text).picture() }

// Pink cells are under weed.
fn rock_of(text: Str) -> Rock {
  var rock = uncovered(picture_of(text))
  for edit cell in rock {
    if cell == :pink { cell = none }
  }

  rock
}

fn flaws(skin_text: Str, rock_text: Str) -> List<Flaw> {
  picture = picture_of(skin_text)
  rock = rock_of(rock_text)
  flawed_edges(picture, rock).filter_map(edge => flaw(picture, rock, edge))
}

expect flaws("1 all sand", "1 all sand") == []
expect flaws("1 all moss", "1 all sand") == List.filled(28, Flaw.outline)
expect flaws("1 all sand, 2 c3 moss", "1 all sand") == List.filled(4, Flaw.extra)
expect flaws("1 all sand", "1 all sand, 2 c3:d3 moss") == List.filled(6, Flaw.missing)
expect flaws("1 all sand, 2 c3 plum", "1 all sand, 2 c3 moss") == List.filled(4, Flaw.tinted)

// A covered patch can't be seen, and nor can one under weed.
expect flaws("1 c3 plum, 2 all sand", "1 all sand") == []
expect flaws("1 all sand, 2 c1:c4 plum", "1 all sand, 2 c1:c4 pink") == []

expect flaws("1 all sand, 2 c1:c5 plum", "1 all sand, 2 c1:c4 pink")
  == [:extra, :outline, :extra, :extra]

// A slow count, from the words in README.md.
fn plain_glare(picture: Picture, rock: Rock) -> Int {
  var count = 0
  for y in 0..6 {
    for x in 0..8 {
      color = rock[y * 8 + x] else continue
      is_wrong = picture[y * 8 + x] != color
      for (nx, ny) in [(x - 1, y), (x, y - 1), (x + 1, y), (x, y + 1)] {
        other = ny * 8 + nx
        if not (0 <= nx < 8 and 0 <= ny < 6) or rock[other] is none {
          if is_wrong { count += 1 }
        } else if nx > x or ny > y {
          has_line = picture[other] != picture[y * 8 + x] or rock[other] != color
          if has_line and (is_wrong or rock[other] != picture[other]) { count += 1 }
        }
      }
    }
  }

  count
}

test "glare agrees with a plain count" (worn: skin.Skin, under: skin.Skin) {
  rock = rock_of(notation.skin_text(under))
  expect glare(worn.picture(), rock) == plain_glare(worn.picture(), rock)
}
