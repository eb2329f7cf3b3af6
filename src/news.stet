// Words what happened to a player in a tick.
import ./groupers { Watcher }
import ./octopus { Octopus, Outcome }
import ./orders

pub fn crab_count(count: Int) -> Text { count.with_noun("crab", "crabs") }

pub fn range(watcher: Watcher) -> Text {
  if watcher.distance == 0 {
    "overhead"
  } else {
    "{watcher.distance.with_noun("rock", "rocks")} away"
  }
}

// `before` and `after` are who was watching at the last tick, and who is now.
pub fn of_tick(me: Octopus, outcome: Outcome, before: Watcher?, after: Watcher?) -> List<Text> {
  if outcome.sighting is some(sighting) and sighting.is_spotted {
    loss = if outcome.dropped > 0 { "drop {crab_count(outcome.dropped)}" } else { "ink" }
    return [
      "{sighting.watcher.grouper.title} spots you! You {loss}, and jet back to the den. Ask why.",
    ]
  }

  var lines = List<Text>()
  left = me.plan.size
  if outcome.step is some(step) and (step is not :wait or left == 0) {
    lines.push("{orders.step_text(step)} ({if left == 0 { "plan done" } else { "{left} left" }})")
  }

  if outcome.stored > 0 {
    lines.push("You bank {crab_count(outcome.stored)}, and now have {me.banked}.")
  }

  if outcome.sighting is some(sighting) {
    eyes = "{sighting.watcher.grouper.title} eyes you from {range(sighting.watcher)}"
    lines.push("{eyes}. Alarm {me.alarm} of {octopus.alarm_limit}.")
  } else if after is some(watcher) and before is none {
    lines.push("{watcher.grouper.title} is {range(watcher)}, and hasn't noticed you.")
  } else if after is none and before is not none {
    lines.push("No grouper can see you now.")
  }

  lines
}
