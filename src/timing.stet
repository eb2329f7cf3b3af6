// Chooses how long a line's lurks last. All that it knows of the reef is what each part of the line
// would add to the alarm.
//
// There are far too many choices to try. But what's left of a line depends only on how long the
// lurks have waited so far and on the alarm, and a lower alarm is never worse. So it works back
// from the end, to find the highest alarm that's still safe at each part after each total of waits.
import ./forecast
import ./octopus { Alarm }

// A number of ticks that lurks wait for.
pub type Waits = Int where 0 <= it <= octopus.max_plan_size

// A step or a lurk. `rises[waited]` is what one tick of it adds to the alarm, if the lurks have
// waited that long before it.
pub data Leg { is_lurk: Bool, rises: [Size; octopus.max_plan_size + 1] }

// The highest alarm that's safe, or -1 if none is.
type Ceiling = Int where -1 <= it < octopus.alarm_limit
type Ceilings = [Ceiling; octopus.max_plan_size + 1]

// Returns the safe lengths that finish soonest, and of those the ones that wait earliest.
pub fn choose(legs: [Leg], alarm: Alarm, room: Waits) -> List<Size>? {
  claim if result is some(chosen) {
    chosen.sum() <= room and gets_through(legs, chosen, 0, alarm)
  }

  claim every other: List<Size> {
    if other.sum() <= room and gets_through(legs, other, 0, alarm) {
      result is some(chosen) and is_preferred(chosen, other)
    }
  }

  for budget in 0..room + 1 {
    // Nothing quicker was safe, so whatever fits this budget uses all of it.
    invariant every other: List<Size> {
      other.sum() >= budget or not gets_through(legs, other, 0, alarm)
    }

    table = ceilings(legs, budget)
    prove every other: List<Size> {
      if other.sum() <= budget and gets_through(legs, other, 0, alarm) { alarm <= table[0][0] }
    } by {
      ceiling_is_highest(legs, table, other, 0, alarm, budget)
    }

    if alarm <= table[0][0] { return longest_first(legs, table, 0, alarm, budget) }
  }

  none
}

// Returns the position of the first leg that no lengths get past.
pub fn first_obstacle(legs: [Leg], alarm: Alarm, room: Waits) -> Size? {
  for at in 0..legs.size {
    if alarm > ceilings(legs[..at + 1], room)[0][0] { return at }
  }

  none
}

// `result[at][waited]` is the ceiling before that leg, if the lurks may wait for `budget` in all.
fn ceilings(legs: [Leg], budget: Waits) -> List<Ceilings> {
  claim is_table_for(result, legs, budget)

  at_the_end: Ceilings = [octopus.alarm_limit - 1; octopus.max_plan_size + 1]
  var table = List.filled(legs.size + 1, at_the_end)
  for at, leg in reverse legs { table[at] = ceilings_before(leg, table[at + 1], budget) }
  table
}

fn ceilings_before(leg: Leg, after: Ceilings, budget: Waits) -> Ceilings {
  claim is_row(result, leg, after, budget)

  var row = after
  for waited in reverse 0..budget + 1 {
    invariant every left in 0..waited { row[left] == after[left] }

    if not leg.is_lurk {
      row[waited] = ceiling_before(leg.rises[waited], after[waited])
    } else if waited < budget {
      row[waited] = max(after[waited], ceiling_before(leg.rises[waited], row[waited + 1]))
    }
  }

  row
}

// The highest alarm that a tick leaves at or under `after`.
fn ceiling_before(rise: Size, after: Ceiling) -> Ceiling {
  if rise > 0 or after < 0 { return max(after - rise, -1) }
  min(after + octopus.calm_per_tick, octopus.alarm_limit - 1)
}

// Stays in each lurk for as long as the rest of the line is still safe.
// allow(deep-input): it goes one deeper for each leg of a 512-byte line, and for each of 60 waits.
fn longest_first(
  legs: [Leg],
  table: [Ceilings],
  waited: Waits,
  alarm: Alarm,
  budget: Waits,
) -> List<Size> {
  proved require waited <= budget
    and is_table_for(table, legs, budget)
    and alarm <= table[0][waited]
  decreases legs.size + budget - waited

  claim terminates
  claim waited + result.sum() <= budget and gets_through(legs, result, waited, alarm)
  claim every other: List<Size> {
    if waited + other.sum() <= budget and gets_through(legs, other, waited, alarm) {
      waits_no_later(result, other)
    }
  }

  leg = legs.first() else return []
  next = forecast.alarm_after(alarm, leg.rises[waited])
  if not leg.is_lurk {
    return longest_first(legs[1..], table[1..], waited, next, budget)
  }

  if waited == budget or next > table[0][waited + 1] {
    prove every other: List<Size> {
      if waited + other.sum() <= budget and gets_through(legs, other, waited, alarm) {
        other[0] == 0
      }
    } by {
      if other[0] > 0 {
        ceiling_is_highest(
          legs,
          table,
          other.with_item_at(0, other[0] - 1),
          waited + 1,
          next,
          budget,
        )
      }
    }

    return [0] + longest_first(legs[1..], table[1..], waited, alarm, budget)
  }

  var lengths = longest_first(legs, table, waited + 1, next, budget)
  lengths[0] += 1
  lengths
}

// ## Terms for claims

// There's a length for each lurk, and with those the alarm stays under the limit to the end.
pub spec fn gets_through(legs: [Leg], lengths: [Size], waited: Int, alarm: Int) -> Bool {
  decreases (legs.size, 61 - waited)

  if alarm >= 100 or not (0 <= waited <= 60) { return false }
  leg = legs.first() else return lengths.is_empty()
  next = forecast.next_level(alarm, leg.rises[waited])
  if not leg.is_lurk { return gets_through(legs[1..], lengths, waited, next) }
  length = lengths.first() else return false
  if length == 0 { return gets_through(legs[1..], lengths[1..], waited, alarm) }
  gets_through(legs, lengths.with_item_at(0, length - 1), waited + 1, next)
}

// It finishes sooner than the other, or else wins the tie.
pub spec fn is_preferred(lengths: [Size], other: [Size]) -> Bool {
  lengths.sum() < other.sum() or (lengths.sum() == other.sum() and waits_no_later(lengths, other))
}

// At the first lurk where they differ, it's the longer.
pub spec fn waits_no_later(lengths: [Size], other: [Size]) -> Bool {
  if lengths.is_empty() or other.is_empty() { return true }
  if lengths[0] != other[0] { return lengths[0] > other[0] }
  waits_no_later(lengths[1..], other[1..])
}

spec fn is_worked_out(
  row: Ceilings,
  leg: Leg,
  after: Ceilings,
  waited: Waits,
  budget: Waits,
) -> Bool {
  row[waited]
    == if not leg.is_lurk {
      ceiling_before(leg.rises[waited], after[waited])
    } else if waited < budget {
      max(after[waited], ceiling_before(leg.rises[waited], row[waited + 1]))
    } else {
      after[waited]
    }
}

spec fn is_row(row: Ceilings, leg: Leg, after: Ceilings, budget: Waits) -> Bool {
  opaque

  every waited in 0..budget + 1 { is_worked_out(row, leg, after, waited, budget) }
}

spec fn is_table_for(table: [Ceilings], legs: [Leg], budget: Waits) -> Bool {
  table.size == legs.size + 1
    and (every waited in 0..61 { table[legs.size][waited] == 99 })
    and every at in 0..legs.size { is_row(table[at], legs[at], table[at + 1], budget) }
}

// ## Proofs

// No lengths get through from an alarm that's over the ceiling.
proof fn ceiling_is_highest(
  legs: [Leg],
  table: [Ceilings],
  lengths: [Size],
  waited: Int,
  alarm: Int,
  budget: Waits,
) {
  require is_table_for(table, legs, budget), alarm >= 0
  decreases (legs.size, 61 - waited)

  claim if waited + lengths.sum() <= budget and gets_through(legs, lengths, waited, alarm) {
    alarm <= table[0][waited]
  }

  if legs.size > 0
      and waited + lengths.sum() <= budget
      and gets_through(legs, lengths, waited, alarm) {
    next = forecast.next_level(alarm, legs[0].rises[waited])
    if not legs[0].is_lurk {
      ceiling_is_highest(legs[1..], table[1..], lengths, waited, next, budget)
    } else if lengths[0] == 0 {
      ceiling_is_highest(legs[1..], table[1..], lengths[1..], waited, alarm, budget)
    } else {
      ceiling_is_highest(
        legs,
        table,
        lengths.with_item_at(0, lengths[0] - 1),
        waited + 1,
        next,
        budget,
      )
    }
  }
}
