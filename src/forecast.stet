// Works out what the groupers will make of a plan. Their rounds are fixed, and no player can affect
// another's alarm, so this is exact.
import ./groupers { Grouper, Watcher }
import ./octopus { Alarm, Octopus, Step }
import ./places { Place }
import ./reef { Reef }

// An alarm, or the limit for an octopus that has been spotted.
pub type Level = Int where 0 <= it <= octopus.alarm_limit

// Who watches in one tick, and the alarm after it.
pub data Outlook { watcher: Watcher?, alarm: Level }

// `ticks` counts from now, so it's 1 for the next tick.
pub data Spotting { grouper: Grouper, place: Place, ticks: Size }

// There's an outlook for each tick from the next, up to any that the octopus is spotted in.
pub data Forecast { outlooks: List<Outlook> = [], spotting: Spotting? = none }

// Follows an octopus through its plan, and then through some `later` steps.
pub fn of(me: Octopus, later: [Step], reef: Reef, now: Size) -> Forecast {
  var ahead = Forecast {}, pose = me.pose, alarm = me.alarm
  for done, step in me.plan + later {
    pose = pose.after(step)
    watcher = groupers.watcher(pose.place, now + done + 1)
    level = alarm_after(alarm, rise(pose.glare(reef), step, watcher))
    ahead.outlooks.push(Outlook { watcher, alarm: level })
    if watcher is some(it) and level == octopus.alarm_limit {
      ahead.spotting = Spotting { grouper: it.grouper, place: pose.place, ticks: done + 1 }
      return ahead
    }

    alarm = level
  }

  ahead
}

// What a step adds to the alarm, if it leaves this many edges showing.
pub fn rise(glare: Size, step: Step, watcher: Watcher?) -> Int {
  if watcher is some(it) { groupers.suspicion(glare, step is :swim(_), it.distance) } else { 0 }
}

pub fn alarm_after(alarm: Alarm, added: Int) -> Level {
  if added > 0 {
    min(alarm + added, octopus.alarm_limit)
  } else {
    max(alarm - octopus.calm_per_tick, 0)
  }
}

pub fn Spotting.words(self) -> Text {
  "{@grouper.title} spots you on {places.title(@place)} in {@ticks.with_noun("tick", "ticks")}"
}
