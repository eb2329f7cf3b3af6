// Why forecasts can be trusted. There are two promises. Outlooks cover only the steps, so they hold
// even if more orders come after them. The first spotting may come after the last step, so it holds
// only while the plan stays the same. Both rest on `keeps_to_course`.
part of forecast

// ## Real ticks

// `life` is an octopus just before each tick, and `ticked` is just after. Between ticks its crabs
// may change and its plan may grow, which is all that any command but `stop` can do to it.
pub spec fn plan_only_grows(life: [Octopus], ticked: [Octopus], reef: Reef, now: Int) -> Bool {
  life.size == ticked.size
    and 0 <= now <= Size.largest() - life.size
    and (every at in 0..life.size { ticked[at].follows(life[at], reef, now + at + 1) })
    and every at in 1..life.size { takes_over_from(life[at], ticked[at - 1], []) }
}

// It starts as `me` is, with these steps for its plan, and no command then changes that.
pub spec fn plan_stays_the_same(
  me: Octopus,
  steps: [Step],
  life: [Octopus],
  ticked: [Octopus],
  reef: Reef,
  now: Int,
) -> Bool {
  plan_only_grows(life, ticked, reef, now)
    and life.first() is some(it)
    and it.pose == me.pose
    and it.alarm == me.alarm
    and it.plan == steps
    and every at in 1..life.size { life[at].plan == ticked[at - 1].plan }
}

// It has the other's pose and alarm, and its plan begins with the other's and then `later`.
pub spec fn takes_over_from(me: Octopus, other: Octopus, later: [Step]) -> Bool {
  me.pose == other.pose and me.alarm == other.alarm and (other.plan + later).is_prefix_of(me.plan)
}

// The alarm that a tick leaves, or 100 if the octopus was spotted, which clears its real alarm.
pub spec fn level_reached(was: Octopus, it: Octopus, reef: Reef, now: Size) -> Int {
  if was.next_sighting(reef, now)?.is_spotted == true { 100 } else { it.alarm }
}

// ## The promises

// **Forecasts come true.** Once the `later` steps are planned, each outlook has that tick's
// watcher, and either the alarm after it or that the octopus is spotted.
pub proof fn outlooks_come_true(
  me: Octopus,
  later: [Step],
  life: [Octopus],
  ticked: [Octopus],
  at: Size,
  reef: Reef,
  now: Size,
) {
  require at < life.size,
    plan_only_grows(life, ticked, reef, now),
    takes_over_from(life[0], me, later)

  claim if of(me, later, reef, now).outlooks.get(at) is some(it) {
    it.watcher == groupers.watcher(life[at].next_pose().place, now + at + 1)
      and it.alarm == level_reached(life[at], ticked[at], reef, now + at + 1)
  }

  if at < of(me, later, reef, now).outlooks.size {
    keeps_to_course(me, later, life, ticked, at, reef, now)
  }
}

// **No spotting is left untold.** For as long as its plan isn't changed, an octopus is first
// spotted in just the tick that was foretold, and never if none was.
pub proof fn first_spotting_comes_true(
  me: Octopus,
  later: [Step],
  life: [Octopus],
  ticked: [Octopus],
  at: Size,
  reef: Reef,
  now: Size,
) {
  require at < life.size, plan_stays_the_same(me, me.plan + later, life, ticked, reef, now)

  spec seen = life[at].next_sighting(reef, now + at + 1)
  claim if fate(me, later, reef, now) returns foretold {
    match foretold.first_spotting() {
      some(it) if at + 1 > it.ticks => true
      some(it) if at + 1 == it.ticks => seen is some(last)
        and last.is_spotted
        and last.watcher.grouper == it.grouper
        and last.pose.place == it.place
      else => seen?.is_spotted != true
    }
  }

  steps = me.plan + later
  if fate(me, later, reef, now) returns foretold {
    if foretold.first_spotting() is some(it) and at + 1 < it.ticks {
      spotted_for_good(at + 1, it.ticks - 1, me, steps, reef, now)
    }
  }

  spotted_for_good(at, at + 1, me, steps, reef, now)
  if level_after_ticks(at, me, steps, reef, now) < 100 {
    keeps_to_course(me, later, life, ticked, at, reef, now)
  }
}

// Real ticks follow the levels. Past the last step, that needs a plan that hasn't grown.
pub proof fn keeps_to_course(
  me: Octopus,
  later: [Step],
  life: [Octopus],
  ticked: [Octopus],
  at: Size,
  reef: Reef,
  now: Size,
) {
  spec steps = me.plan + later
  spec has_same_plan = plan_stays_the_same(me, steps, life, ticked, reef, now)

  require at < life.size,
    plan_only_grows(life, ticked, reef, now),
    takes_over_from(life[0], me, later)
  require at < steps.size or has_same_plan, level_after_ticks(at, me, steps, reef, now) < 100

  spec left = steps[min(at, steps.size)..]
  claim left.is_prefix_of(life[at].plan) and (life[at].plan == left or not has_same_plan)
  claim life[at].next_pose() == me.pose.after_all(steps[..min(at + 1, steps.size)])
  claim level_reached(life[at], ticked[at], reef, now + at + 1)
    == level_after_ticks(at + 1, me, steps, reef, now)

  if at > 0 { keeps_to_course(me, later, life, ticked, at - 1, reef, now) }

  one_tick(life[at], ticked[at], reef, now + at + 1)
}

proof fn one_tick(was: Octopus, it: Octopus, reef: Reef, now: Size) {
  require it.follows(was, reef, now)

  claim level_reached(was, it, reef, now)
    == next_level(was.alarm, rise_at(was.next_pose(), was.next_step(), reef, now))
}

// ## Levels during the steps

pub proof fn levels_join(
  start: Pose,
  level: Int,
  first: [Step],
  rest: [Step],
  reef: Reef,
  now: Int,
) {
  spec midway = level_after_steps(start, level, first, reef, now)
  claim level_after_steps(start, level, first + rest, reef, now)
    == level_after_steps(start.after_all(first), midway, rest, reef, now + first.size)

  if rest.size > 0 {
    levels_join(start, level, first, rest[..rest.size - 1], reef, now)
    octopus.steps_join(start, first, rest)
  }
}

pub proof fn first_step(start: Pose, level: Int, step: Step, rest: [Step], reef: Reef, now: Int) {
  spec next = next_level(level, rise_at(start.after(step), step, reef, now + 1))
  claim level_after_steps(start, level, [step] + rest, reef, now)
    == level_after_steps(start.after(step), next, rest, reef, now + 1)

  levels_join(start, level, [step], rest, reef, now)
}

pub proof fn safe_all_along(me: Octopus, steps: [Step], ticks: Int, reef: Reef, now: Int) {
  require 0 <= ticks <= steps.size

  claim if is_safe(me, steps, reef, now) { is_safe(me, steps[..ticks], reef, now) }

  if ticks < steps.size {
    safe_all_along(me, steps[..steps.size - 1], ticks, reef, now)
  }
}

// ## Levels while keeping still

proof fn spotted_for_good(ticks: Int, more: Int, me: Octopus, steps: [Step], reef: Reef, now: Int) {
  require 0 <= ticks <= more
  decreases more - ticks

  claim if level_after_ticks(ticks, me, steps, reef, now) >= 100 {
    level_after_ticks(more, me, steps, reef, now) >= 100
  }

  if ticks < more { spotted_for_good(ticks, more - 1, me, steps, reef, now) }
}

// After a cycle of keeping still that leaves the alarm no higher, no later cycle raises it either.
proof fn cycles_stay_calm(
  from: Int,
  ticks: Int,
  me: Octopus,
  steps: [Step],
  reef: Reef,
  now: Size,
) {
  require steps.size <= from <= ticks
  require level_after_ticks(from + groupers.cycle, me, steps, reef, now)
    <= level_after_ticks(from, me, steps, reef, now)
  decreases ticks - from

  claim level_after_ticks(ticks + groupers.cycle, me, steps, reef, now)
    <= level_after_ticks(ticks, me, steps, reef, now)

  if ticks > from {
    cycles_stay_calm(from, ticks - 1, me, steps, reef, now)
    pose = me.pose.after_all(steps)
    prove 0
        <= rise_at(pose, :wait, reef, now + ticks + groupers.cycle)
        <= rise_at(pose, :wait, reef, now + ticks) by {
      if now + ticks + groupers.cycle <= Size.largest() {
        groupers.watching_repeats(pose.place, now + ticks, now + ticks + groupers.cycle)
      }
    }
  }
}

proof fn a_calm_cycle_is_enough(
  from: Int,
  ticks: Size,
  me: Octopus,
  steps: [Step],
  reef: Reef,
  now: Size,
) {
  require steps.size <= from
  require level_after_ticks(from + groupers.cycle, me, steps, reef, now)
    <= level_after_ticks(from, me, steps, reef, now)
    < 100
  decreases ticks

  claim level_after_ticks(ticks, me, steps, reef, now) < 100

  if ticks <= from + groupers.cycle {
    spotted_for_good(ticks, from + groupers.cycle, me, steps, reef, now)
  } else {
    a_calm_cycle_is_enough(from, ticks - groupers.cycle, me, steps, reef, now)
    cycles_stay_calm(from, ticks - groupers.cycle, me, steps, reef, now)
  }
}
