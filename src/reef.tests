test "a seed always grows the same reef, and another seed a different one" {
  expect Reef(7) == Reef(7)
  expect Reef(7) != Reef(8)
}

test "bare skin stands out on every rock" (seed: Int, place: Place) {
  expect sight.glare(Skin {}.picture(), Reef(seed).rock(place)) >= 28
}
