// Chooses how long a line's lurks last. All that it knows of the reef is what each part of the line
// would add to the alarm.
//
// There are far too many choices to try. But what's left of a line depends only on how long the
// lurks have waited so far and on the alarm, and a lower alarm is never worse. So it works back
// from the end, to find the highest alarm that's still safe at each part after each total of waits.
import ./forecast
import ./octopus { Alarm }

// A number of ticks that lurks wait for.
pub type Waits = Int where 0 <= it <= octopus.max_plan_size

// A step or a lurk. `rises[waited]` is what one tick of it adds to the alarm, if the lurks have
// waited that long before it.
pub data Leg { is_lurk: Bool, rises: [Size; octopus.max_plan_size + 1] }

// The highest alarm that's safe, or -1 if none is.
type Ceiling = Int where -1 <= it < octopus.alarm_limit
type Ceilings = [Ceiling; octopus.max_plan_size + 1]

// Returns the safe lengths that finish soonest, and of those the ones that wait earliest.
pub fn choose(legs: [Leg], alarm: Alarm, room: Waits) -> List<Size>? {
  for budget in 0..room + 1 {
    table = ceilings(legs, budget)
    if alarm <= table[0][0] { return longest_first(legs, table, 0, alarm, budget) }
  }

  none
}

// Returns the position of the first leg that no lengths get past.
pub fn first_obstacle(legs: [Leg], alarm: Alarm, room: Waits) -> Size? {
  for at in 0..legs.size {
    if alarm > ceilings(legs[..at + 1], room)[0][0] { return at }
  }

  none
}

// `result[at][waited]` is the ceiling before that leg, if the lurks may wait for `budget` in all.
fn ceilings(legs: [Leg], budget: Waits) -> List<Ceilings> {
  at_the_end: Ceilings = [octopus.alarm_limit - 1; octopus.max_plan_size + 1]
  var table = List.filled(legs.size + 1, at_the_end)
  for at, leg in reverse legs { table[at] = ceilings_before(leg, table[at + 1], budget) }
  table
}

fn ceilings_before(leg: Leg, after: Ceilings, budget: Waits) -> Ceilings {
  var row = after
  for waited in reverse 0..budget + 1 {
    if not leg.is_lurk {
      row[waited] = ceiling_before(leg.rises[waited], after[waited])
    } else if waited < budget {
      row[waited] = max(after[waited], ceiling_before(leg.rises[waited], row[waited + 1]))
    }
  }

  row
}

// The highest alarm that a tick leaves at or under `after`.
fn ceiling_before(rise: Size, after: Ceiling) -> Ceiling {
  if rise > 0 or after < 0 { return max(after - rise, -1) }
  min(after + octopus.calm_per_tick, octopus.alarm_limit - 1)
}

// Stays in each lurk for as long as the rest of the line is still safe.
fn longest_first(
  legs: [Leg],
  table: [Ceilings],
  waited: Waits,
  alarm: Alarm,
  budget: Waits,
) -> List<Size> {
  leg = legs.first() else return []
  next = forecast.alarm_after(alarm, leg.rises[waited])
  if not leg.is_lurk {
    return longest_first(legs[1..], table[1..], waited, next, budget)
  }

  if waited == budget or next > table[0][waited + 1] {
    return [0] + longest_first(legs[1..], table[1..], waited, alarm, budget)
  }

  var lengths = longest_first(legs, table, waited + 1, next, budget)
  lengths[0] += 1
  lengths
}
