// Where the crabs are hiding.
import random { Rng }
import ./places { Place }

// A crab comes out once an octopus has stayed on its rock for this many ticks.
pub const ambush_ticks = 5

const first_column = 2
const base_nests = 6
const max_nests = 30
const restock_every = 10  // ticks
const move_every = 50

pub type Nests { rng: Rng, pub readonly rocks: List<Place> = [] }

pub fn Nests.new(seed: Int) -> Nests {
  var nests = Nests { rng: random.stream(seed, 1) }
  nests.restock(0, 0)
  nests
}

// The farther from the den, the more crabs share a nest.
pub table nest_size(column: Int) -> Size {
  0..=3 => 1
  4..=6 => 2
  else  => 3
}

pub fn Nests.count_at(self, place: Place) -> Size {
  if @rocks.has(place) { nest_size(places.column(place)) } else { 0 }
}

// Empties a nest, and returns how many crabs were in it.
pub fn Nests.raid(edit self, place: Place) -> Size {
  // No crab is caught twice.
  claim result == (old self).count_at(place) and @count_at(place) == 0
  claim every other: Place {
    other == place or @count_at(other) == (old self).count_at(other)
  }

  count = @count_at(place)
  @rocks.retain(rock => rock != place)
  count
}

// A busier reef has more nests. The oldest moves now and then, or in time only those that are
// hardest to reach would be left.
pub fn Nests.restock(edit self, now: Size, player_count: Size) {
  claim now % 10 == 0 or @rocks == old @rocks

  if now % restock_every != 0 { return }
  if now % move_every == 0 and not @rocks.is_empty() { _ = @rocks.remove(0) }
  while @rocks.size < min(base_nests + player_count, max_nests) {
    place = @rng.between(places.first, places.first + places.count - 1)
    if places.column(place) >= first_column { @rocks.push_unique(place) }
  }
}

expect List.filled_by(8, at => nest_size(first_column + at)) == [1, 1, 2, 2, 2, 3, 3, 3]

test "raided nests come back, away from the den" (seed: Int, player_count: u8) {
  var nests = Nests(seed)
  for place in copy nests.rocks { expect nests.raid(place) > 0 }
  nests.restock(9, player_count)
  expect nests.rocks.is_empty()

  nests.restock(10, player_count)
  expect Set.of(nests.rocks).size == min(6 + Int(player_count), 30)
  expect nests.rocks.all(place => places.distance(place, places.den) >= 2)
}

test "the oldest nest moves every 50 ticks, and the others stay" (seed: Int) {
  var nests = Nests(seed)
  first = copy nests.rocks
  for now in 1..50 { nests.restock(now, 0) }
  expect nests.rocks == first

  nests.restock(50, 0)
  expect nests.rocks.size == 6 and nests.rocks[..5] == first[1..]
}
