import ./notation

const test_reef = Reef(1)

test "a verdict looks more than 60 ticks past the last step" {
  changes = ["1 all sand", "2 g3:h5 plum", "3 b2:f4 coral"]
  steps = changes.map(it => Step.paint(notation.parse_change(it.words().list()))) + [Step.swim(27)]

  // Olga spots this at tick 66, whether it arrives at tick 6 or at tick 5.
  expect verdict(Octopus(), steps, test_reef, 2).ends_with("Olga spots you 64 ticks from now.\n")
  expect verdict(Octopus(), steps, test_reef, 1)
    == "You get through, with an alarm of 23. If you then keep still, Olga spots you 65 ticks from now.\n"
}
