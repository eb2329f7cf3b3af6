// One octopus: where it is, what it wears and what it means to do. Only this module can change it.
import ./groupers { Watcher }
import ./places { Place }
import ./reef { Reef }
import ./refusal { Refusal }
import ./sight
import ./skin { Change, Skin, Slot }

pub const max_plan_size = 60

// An octopus is spotted when the suspicion that it has drawn adds up to this.
pub const alarm_limit = 100
pub const calm_per_tick = 10
pub type Alarm = Int where 0 <= it < alarm_limit

// What an octopus does in one tick.
pub type Step = swim(to: Place) | paint(Change) | wait

pub data Pose { place: Place = places.den, skin: Skin = Skin {} }

pub fn Pose.after(self, step: Step) -> Pose {
  match step {
    :swim(to) => Pose { ..self, place: to }
    :paint(change) => Pose { ..self, skin: @skin.after(change) }
    :wait => self
  }
}

pub fn Pose.after_steps(self, steps: [Step]) -> Pose {
  claim result == @after_all(steps)

  var pose = self
  for step in steps { pose = pose.after(step) }
  pose
}

// What claims write for `after_steps`.
pub spec fn Pose.after_all(self, steps: [Step]) -> Pose {
  last = steps.last() else return self
  @after_all(steps[..steps.size - 1]).after(last)
}

// Taking some steps and then some more is the same as taking them all.
pub proof fn steps_join(start: Pose, first: [Step], rest: [Step]) {
  claim start.after_all(first + rest) == start.after_all(first).after_all(rest)
}

pub fn Pose.glare(self, reef: Reef) -> Size { sight.glare(@skin.picture(), reef.rock(@place)) }

pub type Octopus {
  pub readonly pose: Pose = Pose {},
  pub readonly plan: List<Step> = [],
  pub readonly alarm: Alarm = 0,
  pub readonly still_ticks: Size = 0,  // since it last swam
  pub readonly carried: Size = 0,      // the crabs that it would drop if it were spotted
  pub readonly banked: Size = 0,       // the crabs that are safe in the den
}
  claim @plan.size <= max_plan_size

pub fn Octopus.new() -> Octopus { Octopus {} }

// Only its plan and its banked crabs may differ.
pub spec fn Octopus.is_at_rest_since(self, was: Octopus) -> Bool {
  self == Octopus { ..was, plan: @plan, banked: @banked }
}

// ## Plans

// Where and how the octopus will be once its plan is done, which is where new orders start from.
pub fn Octopus.planned_pose(self) -> Pose {
  claim result == @pose.after_all(@plan)

  @pose.after_steps(@plan)
}

pub fn plan_too_long() -> Refusal {
  refusal.because("A plan can have at most {max_plan_size} steps.")
}

pub fn Octopus.check_room(self, steps: [Step]) {
  claim succeeds == (@plan.size + steps.size <= 60)

  if @plan.size + steps.size > max_plan_size { fail plan_too_long() }
}

pub fn Octopus.extend_plan(edit self, steps: [Step]) {
  claim succeeds == ((old @plan).size + steps.size <= 60)
  claim @plan == if succeeds { old @plan + steps } else { old @plan }
  claim identical(self, Octopus { ..old self, plan: @plan })

  @check_room(steps)
  @plan.extend(steps)
}

pub fn Octopus.stop(edit self) {
  claim identical(self, Octopus { ..old self, plan: [] })

  @plan.clear()
}

// ## Ticks

// What a grouper saw in a tick when the octopus caught its eye.
pub data Sighting {
  watcher: Watcher,
  pose: Pose,
  has_moved: Bool,
  suspicion: Int,
  is_spotted: Bool,
}

// Its suspicion comes from this many edges and any movement, less what the grouper overlooks.
pub spec fn Sighting.adds_up(self, edges: Int) -> Bool {
  @suspicion == edges + (if @has_moved { 20 } else { 0 }) - groupers.tolerance(@watcher.distance)
}

// What happened to an octopus in one tick. `step` is none if it had nothing planned.
pub data Outcome { step: Step?, sighting: Sighting?, dropped: Size = 0, stored: Size = 0 }

// With nothing planned, an octopus waits.
pub spec fn Octopus.next_step(self) -> Step { @plan.first() else :wait }

// A grouper judges the octopus as it is after its step.
pub spec fn Octopus.next_pose(self) -> Pose { @pose.after(@next_step()) }

pub spec fn Octopus.next_sighting(self, reef: Reef, now: Size) -> Sighting? {
  sighting_of(@next_pose(), @next_step() is :swim(_), @alarm, reef, now)
}

// It won't swim, and after its step it will match every cell of its rock that can be seen.
pub spec fn Octopus.will_hide(self, reef: Reef) -> Bool {
  @next_step() is not :swim(_)
    and sight.is_perfect(@next_pose().skin.picture(), reef.rock(@pose.place))
}

// It has taken its next step, and the rest of its plan still stands.
pub spec fn Octopus.carries_on_from(self, was: Octopus) -> Bool {
  @pose == was.next_pose() and @plan == was.plan[min(was.plan.size, 1)..]
}

// So ticks don't change where new orders start from, and `do` finds what `try` did.
pub proof fn carrying_on_keeps_the_planned_pose(was: Octopus, now: Octopus) {
  require now.carries_on_from(was)

  claim now.planned_pose() == was.planned_pose()

  if was.plan.size > 0 { steps_join(was.pose, was.plan[..1], was.plan[1..]) }
}

// All that one tick does to an octopus, apart from what it catches. It takes just the first step of
// its plan, its alarm rises only by what a grouper saw, and it banks its crabs only in the den.
pub spec fn Octopus.follows(self, was: Octopus, reef: Reef, now: Size) -> Bool {
  sighting = was.next_sighting(reef, now)
  @still_ticks == (if was.next_step() is :swim(_) { 0 } else { was.still_ticks + 1 })
    and @banked == (if @pose.place == places.den { was.crabs_kept(reef, now) } else { was.banked })
    and if sighting?.is_spotted == true {
      @pose == Pose { ..was.next_pose(), place: places.den } and @plan.is_empty() and @alarm == 0
    } else {
      @carries_on_from(was)
        and @alarm
          == if sighting is some(it) { was.alarm + it.suspicion } else { max(was.alarm - 10, 0) }
    }
}

// The crabs that it will still have after a tick.
pub spec fn Octopus.crabs_kept(self, reef: Reef, now: Size) -> Int {
  @banked + if @next_sighting(reef, now)?.is_spotted == true { 0 } else { @carried }
}

pub fn Octopus.tick(edit self, reef: Reef, now: Size) -> Outcome {
  claim @follows(old self, reef, now)
  claim result.sighting == (old self).next_sighting(reef, now)

  // **One at a time.** No two slots change in the same tick.
  claim @pose.skin.is_one_change_from((old @pose).skin)

  // **Never spotted.** A motionless perfect match is safe, however high the alarm was before.
  claim if (old self).will_hide(reef) {
    result.sighting is none and @pose.place == (old @pose).place and @alarm <= old @alarm
  }

  // Crabs are only lost by being spotted, and never once they're banked.
  claim @carried + @banked + result.dropped == old @carried + old @banked and @banked >= old @banked
  claim result.dropped == if result.sighting?.is_spotted == true { old @carried } else { 0 }
  claim @carried == if @pose.place == places.den { 0 } else { old @carried }

  step: Step? = if @plan.is_empty() { none } else { @plan.remove(0) }
  @pose = @pose.after(step else :wait)

  has_moved = step is some(:swim(_))
  @still_ticks = if has_moved { 0 } else { @still_ticks + 1 }

  var outcome = Outcome { step, sighting: sighting_of(@pose, has_moved, @alarm, reef, now) }
  match outcome.sighting {
    none => @alarm = max(@alarm - calm_per_tick, 0)
    some(it) if it.is_spotted => outcome.dropped = @flee()
    some(it) => @alarm += it.suspicion
  }

  if @pose.place == places.den {
    outcome.stored = replace(edit @carried, 0)
    @banked += outcome.stored
  }

  outcome
}

fn sighting_of(pose: Pose, has_moved: Bool, alarm: Alarm, reef: Reef, now: Size) -> Sighting? {
  // **Only mismatches and movement.** A grouper notices exactly when the edges that stand out, and
  // any movement, come to more than it overlooks from where it is.
  spec shown = sight.glare(pose.skin.picture(), reef.rock(pose.place))
    + if has_moved { 20 } else { 0 }
  claim (result is not none)
    == (groupers.watcher(pose.place, now) is some(near)
      and shown > groupers.tolerance(near.distance))
  claim if result is some(it) {
    it.watcher == groupers.watcher(pose.place, now)
      and it.pose == pose
      and it.has_moved == has_moved
      and it.suspicion == shown - groupers.tolerance(it.watcher.distance)
      and it.is_spotted == (alarm + it.suspicion >= alarm_limit)
  }

  watcher = try groupers.watcher(pose.place, now)
  suspicion = groupers.suspicion(pose.glare(reef), has_moved, watcher.distance)
  if suspicion == 0 { return none }
  Sighting { watcher, pose, has_moved, suspicion, is_spotted: alarm + suspicion >= alarm_limit }
}

// Returns how many crabs it dropped.
fn Octopus.flee(edit self) -> Size {
  @pose.place = places.den
  @plan.clear()
  @alarm = 0
  replace(edit @carried, 0)
}

// ## Crabs

pub spec fn Octopus.is_same_but_for_catch(self, was: Octopus) -> Bool {
  self == Octopus { ..was, carried: @carried }
}

pub fn Octopus.carry(edit self, crabs: Size) {
  claim @is_same_but_for_catch(old self) and @carried == old @carried + crabs

  @carried += crabs
}

// Only banked crabs can be spent.
pub fn pay(edit payer: Octopus, edit payee: Octopus, price: Size) {
  claim succeeds == (price <= old payer.banked)
  claim if succeeds {
    identical(payer, Octopus { ..old payer, banked: payer.banked })
      and identical(payee, Octopus { ..old payee, banked: payee.banked })
      and payer.banked == old payer.banked - price
      and payee.banked == old payee.banked + price
  }

  if price > payer.banked { fail refusal.because("You haven't banked enough crabs.") }
  payer.banked -= price
  payee.banked += price
}
