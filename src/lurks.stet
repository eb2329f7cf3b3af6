// Turns the lurks in a line of orders into waits that get the octopus past the groupers.
import ./forecast
import ./groupers
import ./octopus { Octopus, Pose, Step }
import ./orders { Cue }
import ./places
import ./reef { Reef }
import ./refusal { Refusal }
import ./timing { Leg }
import ./warnings

// The steps that a line adds to the plan, and how many of them each of its lurks became.
pub data Schedule { steps: List<Step>, lengths: List<Size> = [] }

pub fn schedule(me: Octopus, cues: [Cue], reef: Reef, now: Size) -> Schedule {
  // Each lurk becomes waits, nothing else changes, and it all fits in the plan.
  claim if succeeds {
    fits(me, cues, result.lengths) and result.steps == spelled_out(cues, result.lengths)
  }

  // A line with no lurk is only refused for lack of room.
  claim cues.has(:lurk) or succeeds == (me.plan.size + cues.size <= 60)

  // **Not spotted.** That's from now, through the earlier plan and the line's last step.
  claim if succeeds and cues.has(:lurk) { forecast.is_safe(me, me.plan + result.steps, reef, now) }

  // **No needless refusal,** and no other safe lengths finish sooner or win the tie.
  claim every other: List<Size> {
    if cues.has(:lurk) and is_safe_choice(me, cues, other, reef, now) {
      succeeds and timing.is_preferred(result.lengths, other)
    }
  }

  fixed = orders.fixed_steps(cues)
  prove every other: List<Size> {
    if other.size == lurk_count(cues) { spelled_out(cues, other).size == fixed.size + other.sum() }
  } by {
    spelled_size(cues, other)
  }

  me.check_room(fixed)
  if not cues.has(:lurk) { return Schedule { steps: spell_out(cues, []) } }

  earlier = forecast.of(me, [], reef, now)
  if earlier.spotting is some(it) {
    prove every other: List<Size> { not is_safe_choice(me, cues, other, reef, now) } by {
      forecast.safe_all_along(me, me.plan + spelled_out(cues, other), me.plan.size, reef, now)
    }

    fail refusal.because("Your earlier plan gets you spotted: {warnings.who_where_and_when(it)}.")
  }

  alarm = earlier.final_alarm
  room = octopus.max_plan_size - me.plan.size - fixed.size
  legs = legs_for(cues, me.planned_pose(), reef, now + me.plan.size)
  prove every other: List<Size> {
    is_safe_choice(me, cues, other, reef, now)
      == (other.sum() <= room and timing.gets_through(legs, other, 0, alarm))
  } by {
    legs_tell_safety(me, cues, legs, other, reef, now)
  }

  lengths = timing.choose(legs, alarm, room) else {
    at = timing.first_obstacle(legs, alarm, room) else panic("an unsafe line has an obstacle")
    fail no_way_past(orders.fixed_steps(cues[..at + 1]), me.planned_pose())
  }

  Schedule { steps: spell_out(cues, lengths), lengths }
}

// `now` is the tick before the first cue's.
fn legs_for(cues: [Cue], start: Pose, reef: Reef, now: Size) -> List<Leg> {
  claim are_legs_for(result, cues, start, reef, now)

  var legs = List<Leg>(), pose = start, before = now
  for done, cue in cues {
    invariant pose == orders.pose_after(start, cues[..done]) and legs.size == done
    invariant before == now + step_count(cues[..done])

    pose = pose.after(cue.each_tick())
    legs.push(leg_for(cue, pose, reef, before))
    if cue is not :lurk { before += 1 }
  }

  legs
}

// `pose` is the one that the cue leads to.
fn leg_for(cue: Cue, pose: Pose, reef: Reef, now: Size) -> Leg {
  claim is_leg_for(result, cue, pose, reef, now)

  glare = pose.glare(reef)
  var leg = Leg { is_lurk: cue is :lurk, rises: [0; octopus.max_plan_size + 1] }
  for waited in 0..octopus.max_plan_size + 1 {
    invariant every done in 0..waited {
      leg.rises[done] == forecast.rise_at(pose, cue.each_tick(), reef, now + done + 1)
    }

    watcher = groupers.watcher(pose.place, now + waited + 1)
    leg.rises[waited] = forecast.rise(glare, cue.each_tick(), watcher)
  }

  leg
}

fn spell_out(cues: [Cue], lengths: [Size]) -> List<Step> {
  claim result == spelled_out(cues, lengths)

  var steps = List<Step>(), left = lengths
  for done, cue in cues {
    invariant steps + spelled_out(cues[done..], left) == spelled_out(cues, lengths)

    match cue {
      :step(step) => steps.push(step)
      :lurk => {
        steps.append(List.filled(left[0], Step.wait))
        left = left[1..]
      }
    }
  }

  steps
}

// It's about the last of the steps, and gives its number, since a line often repeats a step.
fn no_way_past(steps: [Step], start: Pose) -> Refusal {
  place = start.after_steps(steps).place
  last = steps.last() else panic("a lurk is never an obstacle, since it can be zero")
  refusal.because(
    "No lurking gets you past step {steps.size}, {orders.step_text(last)}, on {places.title(place)}."
  )
}

// It's empty for a line with no lurks.
pub fn Schedule.lengths_text(self) -> Text {
  last = @lengths.last() else return ""
  others = @lengths[..@lengths.size - 1].map(length => "{length}").join(", ")
  if others.is_empty() { return "You lurk for {last.with_noun("tick", "ticks")}.\n" }
  "You lurk for {others} and {last} ticks.\n"
}

// ## Terms for claims

// The line's steps, with each lurk as so many waits.
pub spec fn spelled_out(cues: [Cue], lengths: [Size]) -> [Step] {
  cue = cues.first() else return []
  if cue is :step(step) { return [step] + spelled_out(cues[1..], lengths) }
  length = lengths.first() else return []
  waits(length) + spelled_out(cues[1..], lengths[1..])
}

spec fn waits(count: Int) -> [Step] {
  claim result.size == max(count, 0) and every step in result { step is :wait }

  if count <= 0 { [] } else { [Step.wait] + waits(count - 1) }
}

spec fn lurk_count(cues: [Cue]) -> Int { cues.count(cue => cue is :lurk) }

spec fn step_count(cues: [Cue]) -> Int { cues.count(cue => cue is not :lurk) }

pub spec fn fits(me: Octopus, cues: [Cue], lengths: [Size]) -> Bool {
  lengths.size == lurk_count(cues) and me.plan.size + spelled_out(cues, lengths).size <= 60
}

pub spec fn is_safe_choice(
  me: Octopus,
  cues: [Cue],
  lengths: [Size],
  reef: Reef,
  now: Int,
) -> Bool {
  fits(me, cues, lengths) and forecast.is_safe(me, me.plan + spelled_out(cues, lengths), reef, now)
}

spec fn is_leg_for(leg: Leg, cue: Cue, pose: Pose, reef: Reef, now: Int) -> Bool {
  leg.is_lurk == (cue is :lurk) and every waited in 0..61 {
    leg.rises[waited] == forecast.rise_at(pose, cue.each_tick(), reef, now + waited + 1)
  }
}

spec fn is_leg_at(leg: Leg, cues: [Cue], at: Int, start: Pose, reef: Reef, now: Int) -> Bool {
  opaque

  0 <= at < cues.size
    and is_leg_for(
      leg,
      cues[at],
      orders.pose_after(start, cues[..at + 1]),
      reef,
      now + step_count(cues[..at]),
    )
}

spec fn are_legs_for(legs: [Leg], cues: [Cue], start: Pose, reef: Reef, now: Int) -> Bool {
  legs.size == cues.size
    and every at in 0..cues.size { is_leg_at(legs[at], cues, at, start, reef, now) }
}

// ## Proofs

// **A lurk keeps its promise.** Once its line is planned, the octopus isn't spotted in any tick up
// to the line's last.
pub proof fn lurkers_are_not_spotted(
  me: Octopus,
  cues: [Cue],
  life: [Octopus],
  ticked: [Octopus],
  at: Size,
  reef: Reef,
  now: Size,
) {
  require cues.has(:lurk), at < life.size, forecast.plan_only_grows(life, ticked, reef, now)

  claim if schedule(me, cues, reef, now) returns added
      and forecast.takes_over_from(life[0], me, added.steps)
      and at < me.plan.size + added.steps.size {
    life[at].next_sighting(reef, now + at + 1)?.is_spotted != true
  }

  if schedule(me, cues, reef, now) returns added
      and forecast.takes_over_from(life[0], me, added.steps)
      and at < me.plan.size + added.steps.size {
    forecast.safe_all_along(me, me.plan + added.steps, at + 1, reef, now)
    forecast.keeps_to_course(me, added.steps, life, ticked, at, reef, now)
  }
}

proof fn spelled_size(cues: [Cue], lengths: [Size]) {
  claim if lengths.size == lurk_count(cues) {
    spelled_out(cues, lengths).size == step_count(cues) + lengths.sum()
  }

  if cues.size > 0 and lengths.size == lurk_count(cues) {
    spelled_size(cues[1..], if cues[0] is :lurk { lengths[1..] } else { lengths })
  }
}

// The search's numbers tell just what the ticks would do.
proof fn legs_tell_safety(
  me: Octopus,
  cues: [Cue],
  legs: [Leg],
  lengths: [Size],
  reef: Reef,
  now: Int,
) {
  spec start = me.pose.after_all(me.plan)
  spec alarm = forecast.level_after_steps(me.pose, me.alarm, me.plan, reef, now)

  require are_legs_for(legs, cues, start, reef, now + me.plan.size)

  claim is_safe_choice(me, cues, lengths, reef, now)
    == (me.plan.size + step_count(cues) + lengths.sum() <= 60
      and timing.gets_through(legs, lengths, 0, alarm))

  spelled_size(cues, lengths)
  forecast.levels_join(me.pose, me.alarm, me.plan, spelled_out(cues, lengths), reef, now)
  if lengths.sum() <= 60 {
    legs_tell_the_rest(cues, legs, 0, lengths, 0, alarm, start, reef, now + me.plan.size)
  }
}

proof fn legs_tell_the_rest(
  cues: [Cue],
  legs: [Leg],
  at: Int,
  lengths: [Size],
  waited: Int,
  alarm: Int,
  start: Pose,
  reef: Reef,
  now: Int,
) {
  require are_legs_for(legs, cues, start, reef, now), 0 <= at <= cues.size
  require waited >= 0, waited + lengths.sum() <= 60
  decreases (cues.size - at, 61 - waited)

  spec pose = orders.pose_after(start, cues[..at])
  spec tick = now + step_count(cues[..at]) + waited
  claim timing.gets_through(legs[at..], lengths, waited, alarm)
    == (lengths.size == lurk_count(cues[at..])
      and forecast.level_after_steps(pose, alarm, spelled_out(cues[at..], lengths), reef, tick)
        < 100)

  if at < cues.size {
    prove legs[at].is_lurk == (cues[at] is :lurk)
      and legs[at].rises[waited]
        == forecast.rise_at(pose.after(cues[at].each_tick()), cues[at].each_tick(), reef, tick + 1)
    next = forecast.next_level(alarm, legs[at].rises[waited])
    if cues[at] is :step(step) {
      legs_tell_the_rest(cues, legs, at + 1, lengths, waited, next, start, reef, now)
      forecast.first_step(pose, alarm, step, spelled_out(cues[at + 1..], lengths), reef, tick)
    } else if lengths.first() == 0 {
      legs_tell_the_rest(cues, legs, at + 1, lengths[1..], waited, alarm, start, reef, now)
    } else if lengths.size > 0 {
      shorter = lengths.with_item_at(0, lengths[0] - 1)
      legs_tell_the_rest(cues, legs, at, shorter, waited + 1, next, start, reef, now)
      prove spelled_out(cues[at..], lengths) == [Step.wait] + spelled_out(cues[at..], shorter)
      forecast.first_step(pose, alarm, :wait, spelled_out(cues[at..], shorter), reef, tick)
    }
  }
}
