// Turns the lurks in a line of orders into waits that get the octopus past the groupers.
import ./forecast
import ./groupers
import ./octopus { Octopus, Pose, Step }
import ./orders { Cue }
import ./places
import ./reef { Reef }
import ./refusal { Refusal }
import ./timing { Leg }

// The steps that a line adds to the plan, and how many of them each of its lurks became.
pub data Schedule { steps: List<Step>, lengths: List<Size> = [] }

pub fn schedule(me: Octopus, cues: [Cue], reef: Reef, now: Size) -> Schedule {
  fixed = orders.fixed_steps(cues)
  me.check_room(fixed)
  if not cues.has(:lurk) { return Schedule { steps: fixed } }

  earlier = forecast.of(me, [], reef, now)
  if earlier.spotting is some(it) {
    fail refusal.because("Your earlier plan gets you spotted: {it.words()}.")
  }

  alarm = earlier.outlooks.last()?.alarm else me.alarm
  room = octopus.max_plan_size - me.plan.size - fixed.size
  legs = legs_for(cues, me.planned_pose(), reef, now + me.plan.size)
  lengths = timing.choose(legs, alarm, room) else {
    at = timing.first_obstacle(legs, alarm, room) else panic("an unsafe line has an obstacle")
    fail no_way_past(orders.fixed_steps(cues[..at + 1]), me.planned_pose())
  }

  Schedule { steps: spell_out(cues, lengths), lengths }
}

// `now` is the tick before the first cue's.
fn legs_for(cues: [Cue], start: Pose, reef: Reef, now: Size) -> List<Leg> {
  var legs = List<Leg>(), pose = start, before = now
  for cue in cues {
    pose = pose.after(cue.each_tick())
    legs.push(leg_for(cue, pose, reef, before))
    if cue is not :lurk { before += 1 }
  }

  legs
}

// `pose` is the one that the cue leads to.
fn leg_for(cue: Cue, pose: Pose, reef: Reef, now: Size) -> Leg {
  glare = pose.glare(reef)
  var leg = Leg { is_lurk: cue is :lurk, rises: [0; octopus.max_plan_size + 1] }
  for waited in 0..octopus.max_plan_size + 1 {
    watcher = groupers.watcher(pose.place, now + waited + 1)
    leg.rises[waited] = forecast.rise(glare, cue.each_tick(), watcher)
  }

  leg
}

fn spell_out(cues: [Cue], lengths: [Size]) -> List<Step> {
  match cues.first() {
    none => []
    some(:step(step)) => [step] + spell_out(cues[1..], lengths)
    some(:lurk) => List.filled(lengths[0], Step.wait) + spell_out(cues[1..], lengths[1..])
  }
}

// It's about the last of the steps, and gives its number, since a line often repeats a step.
fn no_way_past(steps: [Step], start: Pose) -> Refusal {
  var pose = start
  for step in steps { pose = pose.after(step) }
  last = steps.last() else panic("a lurk is never an obstacle, since it can be zero")
  refusal.because(
    "No lurking gets you past step {steps.size}, {orders.step_text(last)}, on {places.title(pose.place)}."
  )
}

// It's empty for a line with no lurks.
pub fn Schedule.lengths_text(self) -> Text {
  last = @lengths.last() else return ""
  others = @lengths[..@lengths.size - 1].map(length => "{length}").join(", ")
  if others.is_empty() { return "You lurk for {last.with_noun("tick", "ticks")}.\n" }
  "You lurk for {others} and {last} ticks.\n"
}
