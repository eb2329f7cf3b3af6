// Where things are on the reef. A rock's number gives its row, 1 to 5, and then its column, 0 to 9.
import ./refusal

pub const columns = 10
pub const rows = 5
pub const first = columns
pub const count = columns * rows

pub type Place = Int where first <= it < first + count

// Where octopuses start. No fish can see into it.
pub const den: Place = 30

pub fn row(place: Place) -> Int { place / columns }

pub fn column(place: Place) -> Int { place % columns }

pub type Direction = n | s | e | w

pub fn neighbor(place: Place, direction: Direction) -> Place? {
  match direction {
    :n => Place.of(place - columns)
    :s => Place.of(place + columns)
    :e => if column(place) == columns - 1 { none } else { place + 1 }
    :w => if column(place) == 0 { none } else { place - 1 }
  }
}

// The number of swims from one rock to another.
pub fn distance(a: Place, b: Place) -> Size {
  (row(a) - row(b)).abs() + (column(a) - column(b)).abs()
}

// That's the length of a shortest way: no swim gains more than a rock, and some swim gains one.
pub proof fn distance_counts_swims(from: Place, to: Place, way: Direction) {
  claim (distance(from, to) == 0) == (from == to)
  claim if neighbor(from, way) is some(next) { distance(next, to) >= distance(from, to) - 1 }
  claim from == to or any best: Direction {
    neighbor(from, best) is some(next) and distance(next, to) == distance(from, to) - 1
  }
}

// Goes east or west first, and then north or south.
pub fn next_toward(place: Place, goal: Place) -> Place {
  eastward = (column(goal) - column(place)).sign()
  if eastward != 0 { place + eastward } else { place + (row(goal) - row(place)).sign() * columns }
}

pub fn parse(word: Str) -> Place {
  if word == "den" { return den }
  if word.to_int() is some(number) and Place.of(number) is some(place) { return place }
  fail refusal.because("The rocks are numbered {first} to {first + count - 1}.")
}

pub fn title(place: Place) -> Text {
  if place == den { "the den" } else { "rock {place}" }
}

expect parse("den") == 30 and parse("10") == 10 and parse("59") == 59
expect parse(each("9", "60", "-30", "rock")) fails refusal.Refusal { .. }
