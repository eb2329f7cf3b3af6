// Works out what the groupers will make of a plan. Their rounds are fixed, and no player can affect
// another's alarm, so this is exact.
part forecast_proofs

import ./groupers { Grouper, Watcher }
import ./octopus { Alarm, Octopus, Pose, Step }
import ./places { Place }
import ./reef { Reef }

// An alarm, or the limit for an octopus that has been spotted.
pub type Level = Int where 0 <= it <= octopus.alarm_limit

// Who watches in one tick, and the alarm after it.
pub data Outlook { watcher: Watcher?, alarm: Level }

// `ticks` counts from now, so it's 1 for the next tick.
pub data Spotting { grouper: Grouper, place: Place, ticks: Size }

// There's an outlook for each tick from the next, up to any that the octopus is spotted in.
pub data Forecast {
  outlooks: List<Outlook> = [],
  final_alarm: Level,  // after those ticks
  spotting: Spotting? = none,
}

// What comes of some steps, and of keeping still after them for however long.
pub type Fate = spotted_on_the_way(Spotting) | gets_through(alarm: Alarm, if_still: Spotting?)

pub fn Fate.first_spotting(self) -> Spotting? {
  match self {
    :spotted_on_the_way(it) => it
    :gets_through(_, if_still) => if_still
  }
}

// Follows an octopus through its plan, and then through some `later` steps.
pub fn of(me: Octopus, later: [Step], reef: Reef, now: Size) -> Forecast {
  spec steps = me.plan + later
  claim (result.spotting is none) == is_safe(me, steps, reef, now)
  claim if result.spotting is none {
    result.final_alarm == level_after_steps(me.pose, me.alarm, steps, reef, now)
  }

  claim result.outlooks.size == (result.spotting?.ticks else steps.size) <= steps.size
  claim every at, it in result.outlooks {
    is_safe(me, steps[..at], reef, now) and it.is_at_end_of(me, steps[..at + 1], reef, now)
  }

  claim if result.spotting is some(it) {
    result.outlooks.last() is some(last)
      and last.alarm == 100
      and last.watcher?.grouper == it.grouper
      and it.place == me.pose.after_all(steps[..it.ticks]).place
  }

  var outlooks = List<Outlook>(), pose = me.pose, alarm = me.alarm
  for done, step in me.plan + later {
    invariant pose == me.pose.after_all(steps[..done])
    invariant alarm == level_after_steps(me.pose, me.alarm, steps[..done], reef, now)

    pose = pose.after(step)
    watcher = groupers.watcher(pose.place, now + done + 1)
    level = alarm_after(alarm, rise(pose.glare(reef), step, watcher))
    prove level == level_after_steps(me.pose, me.alarm, steps[..done + 1], reef, now)
    outlooks.push(Outlook { watcher, alarm: level })
    if watcher is some(it) and level == octopus.alarm_limit {
      proof safe_all_along(me, steps, done + 1, reef, now)
      spotting = Spotting { grouper: it.grouper, place: pose.place, ticks: done + 1 }
      return Forecast { outlooks, final_alarm: level, spotting }
    }

    alarm = level
  }

  Forecast { outlooks, final_alarm: alarm }
}

// Looks past those steps too, as the octopus keeps still, until it's spotted or is safe for ever.
pub fn fate(me: Octopus, later: [Step], reef: Reef, now: Size) -> Fate {
  spec steps = me.plan + later
  claim (result is :gets_through(_, _)) == is_safe(me, steps, reef, now)
  claim if result is :gets_through(alarm, _) {
    alarm == level_after_steps(me.pose, me.alarm, steps, reef, now)
  }

  claim (result.first_spotting() is none) == is_safe_for_ever(me, steps, reef, now)
  claim if result.first_spotting() is some(it) { it.is_first(me, steps, reef, now) }
  claim terminates

  ahead = of(me, later, reef, now)
  if ahead.spotting is some(it) { return :spotted_on_the_way(it) }

  pose = me.pose.after_steps(me.plan + later)
  glare = pose.glare(reef)

  var alarm: Alarm = ahead.final_alarm, ticks = ahead.outlooks.size
  loop {
    invariant ticks >= steps.size and alarm == level_after_ticks(ticks, me, steps, reef, now)
    decreases octopus.alarm_limit - alarm

    before = alarm
    spec from = ticks
    for done in 0..groupers.cycle {
      invariant ticks == from + done and alarm == level_after_ticks(ticks, me, steps, reef, now)

      ticks += 1
      watcher = groupers.watcher(pose.place, now + ticks)
      level = alarm_after(alarm, rise(glare, :wait, watcher))
      prove level == level_after_ticks(ticks, me, steps, reef, now)
      if watcher is some(it) and level == octopus.alarm_limit {
        spotting = Spotting { grouper: it.grouper, place: pose.place, ticks }
        return :gets_through(ahead.final_alarm, spotting)
      }

      alarm = level
    }

    // Each cycle brings the same watchers, and a lower alarm is never worse.
    if alarm <= before {
      prove every any_ticks: Size { level_after_ticks(any_ticks, me, steps, reef, now) < 100 } by {
        a_calm_cycle_is_enough(from, any_ticks, me, steps, reef, now)
      }

      return :gets_through(ahead.final_alarm, none)
    }
  }
}

// What a step adds to the alarm, if it leaves this many edges showing.
pub fn rise(glare: Size, step: Step, watcher: Watcher?) -> Int {
  if watcher is some(it) { groupers.suspicion(glare, step is :swim(_), it.distance) } else { 0 }
}

pub fn alarm_after(alarm: Alarm, added: Int) -> Level {
  claim result == next_level(alarm, added)

  if added > 0 {
    min(alarm + added, octopus.alarm_limit)
  } else {
    max(alarm - octopus.calm_per_tick, 0)
  }
}

// ## Terms for claims

// The alarm after these steps, starting at the tick after `now`. Once it's 100, it stays there.
pub spec fn level_after_steps(start: Pose, level: Int, steps: [Step], reef: Reef, now: Int) -> Int {
  last = steps.last() else return level
  before = level_after_steps(start, level, steps[..steps.size - 1], reef, now)
  next_level(before, rise_at(start.after_all(steps), last, reef, now + steps.size))
}

pub spec fn next_level(level: Int, added: Int) -> Int {
  if level >= 100 { 100 } else if added > 0 { min(level + added, 100) } else { max(level - 10, 0) }
}

// `pose` is the one that the step leads to.
pub spec fn rise_at(pose: Pose, step: Step, reef: Reef, tick: Int) -> Int {
  watcher = watcher_at(pose.place, tick) else return 0
  movement = if step is :swim(_) { 20 } else { 0 }
  max(pose.glare(reef) + movement - groupers.tolerance(watcher.distance), 0)
}

spec fn watcher_at(place: Place, tick: Int) -> Watcher? {
  if 0 <= tick <= Size.largest() { groupers.watcher(place, tick) } else { none }
}

// It wouldn't be spotted if it took these steps from where it is now.
pub spec fn is_safe(me: Octopus, steps: [Step], reef: Reef, now: Int) -> Bool {
  level_after_steps(me.pose, me.alarm, steps, reef, now) < 100
}

// Its alarm in so many ticks, if it takes these steps and then keeps still. This carries
// `level_after_steps` on past the last step, since a list of steps can't go on for ever.
pub spec fn level_after_ticks(ticks: Int, me: Octopus, steps: [Step], reef: Reef, now: Int) -> Int {
  claim result >= 0

  if ticks <= steps.size {
    return level_after_steps(me.pose, me.alarm, steps[..max(ticks, 0)], reef, now)
  }

  before = level_after_ticks(ticks - 1, me, steps, reef, now)
  next_level(before, rise_at(me.pose.after_all(steps), :wait, reef, now + ticks))
}

pub spec fn is_safe_for_ever(me: Octopus, steps: [Step], reef: Reef, now: Int) -> Bool {
  every ticks: Size { level_after_ticks(ticks, me, steps, reef, now) < 100 }
}

// It has the tick in which the alarm reaches 100, and the rock and the watcher of that tick.
pub spec fn Spotting.is_first(self, me: Octopus, steps: [Step], reef: Reef, now: Int) -> Bool {
  level_after_ticks(@ticks - 1, me, steps, reef, now) < 100
    and level_after_ticks(@ticks, me, steps, reef, now) == 100
    and @place == me.pose.after_all(steps[..min(@ticks, steps.size)]).place
    and @grouper == watcher_at(@place, now + @ticks)?.grouper
}

spec fn Outlook.is_at_end_of(self, me: Octopus, steps: [Step], reef: Reef, now: Int) -> Bool {
  @alarm == level_after_steps(me.pose, me.alarm, steps, reef, now)
    and @watcher == watcher_at(me.pose.after_all(steps).place, now + steps.size)
}
