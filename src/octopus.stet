// One octopus: where it is, what it wears and what it means to do. Only this module can change it.
import ./groupers { Watcher }
import ./places { Place }
import ./reef { Reef }
import ./refusal { Refusal }
import ./sight
import ./skin { Change, Skin, Slot }

pub const max_plan_size = 60

// An octopus is spotted when the suspicion that it has drawn adds up to this.
pub const alarm_limit = 100
pub const calm_per_tick = 10
pub type Alarm = Int where 0 <= it < alarm_limit

// What an octopus does in one tick.
pub type Step = swim(to: Place) | paint(Change) | wait

pub data Pose { place: Place = places.den, skin: Skin = Skin {} }

pub fn Pose.after(self, step: Step) -> Pose {
  match step {
    :swim(to) => Pose { ..self, place: to }
    :paint(change) => Pose { ..self, skin: @skin.after(change) }
    :wait => self
  }
}

pub spec fn Pose.after_all(self, steps: [Step]) -> Pose {
  last = steps.last() else return self
  @after_all(steps[..steps.size - 1]).after(last)
}

// Taking some steps and then some more is the same as taking them all.
pub proof fn steps_join(start: Pose, first: [Step], rest: [Step]) {
  claim start.after_all(first + rest) == start.after_all(first).after_all(rest)
}

pub fn Pose.glare(self, reef: Reef) -> Size { sight.glare(@skin.picture(), reef.rock(@place)) }

pub type Octopus {
  pub readonly pose: Pose = Pose {},
  pub readonly plan: List<Step> = [],
  pub readonly alarm: Alarm = 0,
  pub readonly still_ticks: Size = 0,  // since it last swam
  pub readonly carried: Size = 0,      // the crabs that it would drop if it were spotted
  pub readonly banked: Size = 0,       // the crabs that are safe in the den
}
  claim @plan.size <= max_plan_size

pub fn Octopus.new() -> Octopus { Octopus {} }

// ## Plans

// Where and how the octopus will be once its plan is done, which is where new orders start from.
pub fn Octopus.planned_pose(self) -> Pose {
  claim result == @pose.after_all(@plan)

  var pose = @pose
  for step in @plan { pose = pose.after(step) }
  pose
}

pub fn plan_too_long() -> Refusal {
  refusal.because("A plan can have at most {max_plan_size} steps.")
}

pub fn Octopus.extend_plan(edit self, steps: [Step]) {
  claim succeeds == ((old @plan).size + steps.size <= 60)
  claim @plan == if succeeds { old @plan + steps } else { old @plan }
  claim identical(self, Octopus { ..old self, plan: @plan })

  if @plan.size + steps.size > max_plan_size { fail plan_too_long() }
  @plan.extend(steps)
}

pub fn Octopus.stop(edit self) {
  claim identical(self, Octopus { ..old self, plan: [] })

  @plan.clear()
}

// ## Ticks

// What a grouper saw in a tick when the octopus caught its eye.
pub data Sighting {
  watcher: Watcher,
  pose: Pose,
  has_moved: Bool,
  suspicion: Int,
  is_spotted: Bool,
}

// What happened to an octopus in one tick. `step` is none if it had nothing planned.
pub data Outcome { step: Step?, sighting: Sighting?, dropped: Size = 0, stored: Size = 0 }

spec fn Octopus.will_swim(self) -> Bool { @plan.size > 0 and @plan[0] is :swim(_) }

pub fn Octopus.tick(edit self, reef: Reef, now: Size) -> Outcome {
  // **One at a time.** No two slots change in the same tick.
  claim every a: Slot {
    every b: Slot {
      a == b
        or @pose.skin.slots[a] == (old @pose).skin.slots[a]
        or @pose.skin.slots[b] == (old @pose).skin.slots[b]
    }
  }

  // **Never spotted.** A motionless perfect match is safe, however high the alarm was before.
  claim if not (old self).will_swim()
      and sight.is_perfect(@pose.skin.picture(), reef.rock((old @pose).place)) {
    result.sighting is none and @pose.place == (old @pose).place and @alarm <= old @alarm
  }

  // A grouper judges the octopus as it is after its step.
  spec seen = if (old @plan).size > 0 { (old @pose).after((old @plan)[0]) } else { old @pose }
  claim result.sighting == sighting_of(seen, (old self).will_swim(), old @alarm, reef, now)
  claim @pose.place == if result.sighting?.is_spotted == true { places.den } else { seen.place }

  claim @pose.skin == seen.skin

  // The rest of the plan is left as it was, unless the octopus is spotted.
  claim if result.sighting?.is_spotted == true {
    @plan.is_empty()
  } else {
    @plan == (old @plan)[min((old @plan).size, 1)..]
  }

  // Crabs are only lost by being spotted, and never once they're banked.
  claim @carried + @banked + result.dropped == old @carried + old @banked and @banked >= old @banked
  claim result.dropped == 0 or result.sighting?.is_spotted == true

  step: Step? = if @plan.is_empty() { none } else { @plan.remove(0) }
  @pose = @pose.after(step else :wait)

  has_moved = step is some(:swim(_))
  @still_ticks = if has_moved { 0 } else { @still_ticks + 1 }

  var outcome = Outcome { step, sighting: sighting_of(@pose, has_moved, @alarm, reef, now) }
  match outcome.sighting {
    none => @alarm = max(@alarm - calm_per_tick, 0)
    some(it) if it.is_spotted => outcome.dropped = @flee()
    some(it) => @alarm += it.suspicion
  }

  if @pose.place == places.den {
    outcome.stored = replace(edit @carried, 0)
    @banked += outcome.stored
  }

  outcome
}

fn sighting_of(pose: Pose, has_moved: Bool, alarm: Alarm, reef: Reef, now: Size) -> Sighting? {
  // **Only mismatches and movement.** A grouper notices exactly when the edges that stand out, and
  // any movement, come to more than it overlooks from where it is.
  spec shown = sight.glare(pose.skin.picture(), reef.rock(pose.place))
    + if has_moved { 20 } else { 0 }
  claim (result is not none)
    == (groupers.watcher(pose.place, now) is some(near)
      and shown > groupers.tolerance(near.distance))
  claim if result is some(it) {
    it.watcher == groupers.watcher(pose.place, now)
      and it.pose == pose
      and it.has_moved == has_moved
      and it.suspicion == shown - groupers.tolerance(it.watcher.distance)
      and it.is_spotted == (alarm + it.suspicion >= alarm_limit)
  }

  watcher = try groupers.watcher(pose.place, now)
  suspicion = groupers.suspicion(pose.glare(reef), has_moved, watcher.distance)
  if suspicion == 0 { return none }
  Sighting { watcher, pose, has_moved, suspicion, is_spotted: alarm + suspicion >= alarm_limit }
}

// Returns how many crabs it dropped.
fn Octopus.flee(edit self) -> Size {
  @pose.place = places.den
  @plan.clear()
  @alarm = 0
  replace(edit @carried, 0)
}

// ## Crabs

pub fn Octopus.carry(edit self, crabs: Size) {
  claim identical(self, Octopus { ..old self, carried: @carried })

  @carried += crabs
}

// Only banked crabs can be spent.
pub fn pay(edit payer: Octopus, edit payee: Octopus, price: Size) {
  claim succeeds == (price <= old payer.banked)
  claim if succeeds {
    identical(payer, Octopus { ..old payer, banked: payer.banked })
      and identical(payee, Octopus { ..old payee, banked: payee.banked })
      and payer.banked == old payer.banked - price
      and payee.banked == old payee.banked + price
  }

  if price > payer.banked { fail refusal.because("You haven't banked enough crabs.") }
  payer.banked -= price
  payee.banked += price
}
