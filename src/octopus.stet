// One octopus: where it is, what it wears and what it means to do. Only this module can change it.
import ./places { Place }
import ./refusal { Refusal }
import ./skin { Change, Skin, Slot }

pub const max_plan_size = 60

// What an octopus does in one tick.
pub type Step = swim(to: Place) | paint(Change) | wait

pub data Pose { place: Place = places.den, skin: Skin = Skin {} }

pub fn Pose.after(self, step: Step) -> Pose {
  match step {
    :swim(to) => Pose { ..self, place: to }
    :paint(change) => Pose { ..self, skin: @skin.after(change) }
    :wait => self
  }
}

pub type Octopus { pub readonly pose: Pose = Pose {}, pub readonly plan: List<Step> = [] }
  claim @plan.size <= max_plan_size

pub fn Octopus.new() -> Octopus { Octopus {} }

// ## Plans

// Where and how the octopus will be once its plan is done, which is where new orders start from.
pub fn Octopus.planned_pose(self) -> Pose {
  var pose = @pose
  for step in @plan { pose = pose.after(step) }
  pose
}

pub fn plan_too_long() -> Refusal {
  refusal.because("A plan can have at most {max_plan_size} steps.")
}

pub fn Octopus.extend_plan(edit self, steps: [Step]) {
  claim @pose == old @pose

  if @plan.size + steps.size > max_plan_size { fail plan_too_long() }
  @plan.extend(steps)
}

pub fn Octopus.stop(edit self) {
  claim @pose == old @pose

  @plan.clear()
}

// ## Ticks

// What happened to an octopus in one tick. `step` is none if it had nothing planned.
pub data Outcome { step: Step? }

pub fn Octopus.tick(edit self) -> Outcome {
  // **One at a time.** No two slots change in the same tick.
  claim every a: Slot {
    every b: Slot {
      a == b
        or @pose.skin.slots[a] == (old @pose).skin.slots[a]
        or @pose.skin.slots[b] == (old @pose).skin.slots[b]
    }
  }

  if @plan.is_empty() { return Outcome { step: none } }
  step = @plan.remove(0)
  @pose = @pose.after(step)
  Outcome { step }
}
