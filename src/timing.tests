import random

// Every list of `count` lengths that fits in `room`.
fn all_choices(count: Int, room: Int) -> List<List<Size>> {
  if count == 0 { return [[]] }
  var choices = List<List<Size>>()
  for first in 0..=room {
    for rest in all_choices(count - 1, room - first) { choices.push([Size(first)] + rest) }
  }

  choices
}

// How many legs these lengths get past, a tick at a time.
fn legs_passed(legs: [Leg], lengths: [Size], start: Alarm) -> Int {
  var alarm: Int = start, waited = 0, lurks = 0
  for at, leg in legs {
    for _ in 0..if leg.is_lurk { lengths[lurks] } else { 1 } {
      alarm = if leg.rises[waited] > 0 { alarm + leg.rises[waited] } else { max(alarm - 10, 0) }
      if alarm >= 100 { return at }
      if leg.is_lurk { waited += 1 }
    }

    if leg.is_lurk { lurks += 1 }
  }

  legs.size
}

test "the search agrees with trying every choice" {
  var rng = random.new(1), ties = 0, refusals = 0
  for _ in 0..6000 {
    legs = List.filled_by(rng.below(9), _ => {
      var leg = Leg { is_lurk: rng.chance(0.4), rises: [0; 61] }
      for waited in 0..8 {
        leg.rises[waited] = [0, 0, 0, 1, 10, 49, 50, 100][rng.below(8)]
      }

      leg
    })

    alarm = [0, 5, 50, 99][rng.below(4)]
    room = rng.below(8)
    choices = all_choices(legs.count(leg => leg.is_lurk), room)
    safe = choices.filter(it => legs_passed(legs, it, alarm) == legs.size)
    soonest = safe.filter(it => it.sum() == safe.map(other => other.sum()).min())
    expect choose(legs, alarm, room) == soonest.sorted().last()

    furthest = choices.map(it => legs_passed(legs, it, alarm)).max()
    expect first_obstacle(legs, alarm, room) == if safe.is_empty() { furthest } else { none }

    if soonest.size > 1 { ties += 1 }
    if safe.is_empty() { refusals += 1 }
  }

  expect ties > 100 and refusals > 100
}

test "a lurk can take up the whole of the room, and no more" {
  var step = Leg { is_lurk: false, rises: [100; 61] }
  step.rises[59] = 99
  legs = [Leg { is_lurk: true, rises: [0; 61] }, step]
  expect choose(legs, 0, 59) == [59]
  expect choose(legs, 0, 58) is none and first_obstacle(legs, 0, 58) == 1
}
