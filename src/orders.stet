// Turns a line of orders, such as `paint 1 all moss; go e e; wait 3`, into its steps and lurks.
import ./helper
import ./names
import ./notation
import ./octopus { Pose, Step }
import ./places { Direction }
import ./reef { Reef }
import ./refusal { Refusal }
import ./skin { Change, Skin, Slot }
import ./wardrobe { Wardrobe }

// A lurk becomes waits only when its line is planned, since their number depends on the time.
pub type Cue = step(Step) | lurk

pub fn Cue.each_tick(self) -> Step {
  if self is :step(step) { step } else { :wait }
}

// The steps that are left if every lurk is zero.
pub fn fixed_steps(cues: [Cue]) -> List<Step> {
  cues.filter(cue => cue is not :lurk).map(cue => cue.each_tick())
}

// The cues so far, and the pose that they lead to.
type Route { start: ProofOnly<Pose>, pose: Pose, cues: List<Cue> = [] }
  claim @pose == pose_after(@start, @cues)
  claim every method { @start == old @start and (old @cues).is_prefix_of(@cues) }

// A lurk's length makes no difference to the pose.
pub spec fn pose_after(start: Pose, cues: [Cue]) -> Pose {
  last = cues.last() else return start
  pose_after(start, cues[..cues.size - 1]).after(last.each_tick())
}

fn Route.add(edit self, step: Step) {
  claim if succeeds {
    @cues == old @cues + [Cue.step(step)] and @pose == (old @pose).after(step)
  }

  if @cues.count(cue => cue is not :lurk) >= octopus.max_plan_size { fail octopus.plan_too_long() }
  @cues.push(:step(step))
  @pose = @pose.after(step)
}

fn Route.lurk(edit self) { @cues.push(:lurk) }

pub fn expand(line: Str, start: Pose, reef: Reef, disguises: Wardrobe) -> List<Cue> {
  // The helper is asked about the pose that the steps so far lead to.
  claim before Route.blend(route, on) { route.start == start and on == reef }
  claim never uses helper.suggest except [Route.blend]

  var route = Route { start: proof_only(start), pose: start }
  for order in line.split(';') {
    words = order.words().list()
    match words {
      [] => {}
      ["go", _, ..] => for word in words[1..] { route.go(word) }
      ["paint", ..] => route.add(:paint(notation.parse_change(words[1..])))
      ["wear", name] =>
        route.wear(disguises.get(names.parse(name)), List.filled_by(skin.max_patches, slot => slot))
      ["wear", name, ..] => route.wear(
        disguises.get(names.parse(name)),
        words[2..].map(word => notation.parse_slot(word)),
      )
      ["blend"] => route.blend(reef)
      ["wait"] => route.add(:wait)
      ["wait", count] => route.wait(count)
      ["lurk"] => route.lurk()
      else => fail not_a_command()
    }
  }

  route.cues
}

pub fn not_a_command() -> Refusal {
  refusal.because("That isn't a command, or it has the wrong words. Try help.")
}

fn Route.go(edit self, word: Str) {
  if Direction.from_name(word) is some(direction) {
    to = places.neighbor(@pose.place, direction) else fail refusal.because("The reef ends there.")
    return @add(:swim(to))
  }

  goal = places.parse(word) catch e {
    fail refusal.because("Go n, s, e, w or to a rock. {e.reason}")
  }

  while @pose.place != goal { @add(:swim(places.next_toward(@pose.place, goal))) }
}

// Copies these slots from a disguise, in this order. One that's already right takes no tick.
fn Route.wear(edit self, disguise: Skin, slots: [Slot]) {
  for slot in slots {
    patch = disguise.slots[slot]
    if @pose.skin.slots[slot] != patch { @add(:paint(Change { slot, patch })) }
  }
}

// The helper works on the rock that the route has reached, and the skin that it has by then.
fn Route.blend(edit self, reef: Reef) {
  // **Never worse.** Each step that it adds improves the match where and when it will be taken.
  claim if succeeds {
    every at in (old @cues).size..@cues.size {
      is_improvement(pose_after(@start, @cues[..at]), @cues[at], reef)
    }
  }

  claim if succeeds { helper.suggest(@pose.skin, reef.rock(@pose.place)) is none }

  changes = helper.blend(@pose.skin, reef.rock(@pose.place))
  for done, change in changes {
    invariant @pose == Pose { ..old @pose, skin: (old @pose).skin.after_all(changes[..done]) }

    @add(:paint(change))
  }
}

spec fn is_improvement(pose: Pose, cue: Cue, reef: Reef) -> Bool {
  cue is :step(:paint(change))
    and helper.is_better(pose.skin.after(change), pose.skin, reef.rock(pose.place))
}

fn Route.wait(edit self, word: Str) {
  count = word.parse_digits(10) else fail refusal.because("Wait for a number of ticks.")
  for _ in 0..count { @add(:wait) }
}

// Words a step as the order that asks for it.
pub fn step_text(step: Step) -> Text {
  match step {
    :swim(to) => "go {if to == places.den { "den" } else { "{to}" }}"
    :paint(change) => "paint {notation.change_text(change)}"
    :wait => "wait"
  }
}
