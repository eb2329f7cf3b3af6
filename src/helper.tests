import ./helpers { stripy }
import ./notation
import ./places { Place }
import ./reef { Reef }

test "a rock of a few plain blocks is matched perfectly" {
  picture = notation.parse_skin("1 all sand, 2 b2:d4 moss, 3 f5:h6 plum").picture()
  rock: Rock = sight.uncovered(picture)
  expect glare_of(blended(Skin {}, rock), rock) == 0
}

test "every change of a blend improves on the one before" (worn: Skin, seed: u8, place: Place) {
  rock = Reef(seed).rock(place)
  var current = worn
  for change in blend(worn, rock) {
    expect glare_of(current.after(change), rock) < glare_of(current, rock)
    current = current.after(change)
  }
}

test "the helper takes away at least half of the edges on every rock, but not all on most" {
  reef = Reef(1)
  var imperfect = 0
  for place in 10..60 {
    rock = reef.rock(place)
    glare = glare_of(blended(Skin {}, rock), rock)
    expect 2 * glare <= glare_of(Skin {}, rock)
    if glare > 0 { imperfect += 1 }
  }

  expect imperfect > 25
}

test "a sketch starts over where a blend is stuck, but keeps handiwork that it can't beat" {
  reef = Reef(1)
  from_50 = sketch(Skin {}, reef.rock(50))
  expect glare_of(blended(from_50, reef.rock(51)), reef.rock(51)) > 20
  expect glare_of(sketch(from_50, reef.rock(51)), reef.rock(51)) == 0

  striped = notation.parse_skin(stripy)
  expect sketch(striped, reef.rock(31)) == striped
}
