// Turns a line of orders, such as `paint 1 all moss; go e e; wait 3`, into a step for each tick.
import ./helper
import ./names
import ./notation
import ./octopus { Pose, Step }
import ./places { Direction }
import ./reef { Reef }
import ./refusal
import ./skin { Change, Skin, Slot }
import ./wardrobe { Wardrobe }

// The steps so far, and the pose that they lead to.
type Route { start: ProofOnly<Pose>, pose: Pose, steps: List<Step> = [] }
  claim @pose == @start.after_all(@steps)
  claim every method { @start == old @start and (old @steps).is_prefix_of(@steps) }

fn Route.add(edit self, step: Step) {
  claim if succeeds {
    @steps == old @steps + [step] and @pose == (old @pose).after(step)
  }

  if @steps.size >= octopus.max_plan_size { fail octopus.plan_too_long() }
  @steps.push(step)
  @pose = @pose.after(step)
}

pub fn expand(line: Str, start: Pose, reef: Reef, disguises: Wardrobe) -> List<Step> {
  // The helper is asked about the pose that the steps so far lead to.
  claim before Route.blend(route, on) { route.start == start and on == reef }
  claim never uses helper.suggest except [Route.blend]

  var route = Route { start: proof_only(start), pose: start }
  for order in line.split(';') {
    words = order.words().list()
    match words {
      [] => {}
      ["go", _, ..] => for word in words[1..] { route.go(word) }
      ["paint", ..] => route.add(:paint(notation.parse_change(words[1..])))
      ["wear", name] =>
        route.wear(disguises.get(names.parse(name)), List.filled_by(skin.max_patches, slot => slot))
      ["wear", name, ..] => route.wear(
        disguises.get(names.parse(name)),
        words[2..].map(word => notation.parse_slot(word)),
      )
      ["blend"] => route.blend(reef)
      ["wait"] => route.add(:wait)
      ["wait", count] => route.wait(count)
      else => fail refusal.because("That isn't a command, or it has the wrong words. Try help.")
    }
  }

  route.steps
}

fn Route.go(edit self, word: Str) {
  if Direction.from_name(word) is some(direction) {
    to = places.neighbor(@pose.place, direction) else fail refusal.because("The reef ends there.")
    return @add(:swim(to))
  }

  goal = places.parse(word) catch e {
    fail refusal.because("Go n, s, e, w or to a rock. {e.reason}")
  }

  while @pose.place != goal { @add(:swim(places.next_toward(@pose.place, goal))) }
}

// Copies these slots from a disguise, in this order. One that's already right takes no tick.
fn Route.wear(edit self, disguise: Skin, slots: [Slot]) {
  for slot in slots {
    patch = disguise.slots[slot]
    if @pose.skin.slots[slot] != patch { @add(:paint(Change { slot, patch })) }
  }
}

// The helper works on the rock that the route has reached, and the skin that it has by then.
fn Route.blend(edit self, reef: Reef) {
  // **Never worse.** Each step that it adds improves the match where and when it will be taken.
  claim if succeeds {
    every at in (old @steps).size..@steps.size {
      is_improvement(@start.after_all(@steps[..at]), @steps[at], reef)
    }
  }

  claim if succeeds { helper.suggest(@pose.skin, reef.rock(@pose.place)) is none }

  changes = helper.blend(@pose.skin, reef.rock(@pose.place))
  for done, change in changes {
    invariant @pose == Pose { ..old @pose, skin: (old @pose).skin.after_all(changes[..done]) }

    @add(:paint(change))
  }
}

spec fn is_improvement(pose: Pose, step: Step, reef: Reef) -> Bool {
  step is :paint(change)
    and helper.is_better(pose.skin.after(change), pose.skin, reef.rock(pose.place))
}

fn Route.wait(edit self, word: Str) {
  count = word.parse_digits(10) else fail refusal.because("Wait for a number of ticks.")
  for _ in 0..count { @add(:wait) }
}

// Words a step as the order that asks for it.
pub fn step_text(step: Step) -> Text {
  match step {
    :swim(to) => "go {if to == places.den { "den" } else { "{to}" }}"
    :paint(change) => "paint {notation.change_text(change)}"
    :wait => "wait"
  }
}
