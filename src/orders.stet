// Turns a line of orders, such as `paint 1 all moss; go e e; wait 3`, into a step for each tick.
import ./helper
import ./names
import ./notation
import ./octopus { Pose, Step }
import ./places { Direction }
import ./reef { Reef }
import ./refusal
import ./skin { Change, Skin, Slot }
import ./wardrobe { Wardrobe }

// The steps so far, and the pose that they lead to.
type Route { pose: Pose, steps: List<Step> = [] }

fn Route.add(edit self, step: Step) {
  if @steps.size >= octopus.max_plan_size { fail octopus.plan_too_long() }
  @steps.push(step)
  @pose = @pose.after(step)
}

pub fn expand(line: Str, start: Pose, reef: Reef, disguises: Wardrobe) -> List<Step> {
  var route = Route { pose: start }
  for order in line.split(';') {
    words = order.words().list()
    match words {
      [] => {}
      ["go", _, ..] => for word in words[1..] { route.go(word) }
      ["paint", ..] => route.add(:paint(notation.parse_change(words[1..])))
      ["wear", name] =>
        route.wear(disguises.get(names.parse(name)), List.filled_by(skin.max_patches, slot => slot))
      ["wear", name, ..] => route.wear(
        disguises.get(names.parse(name)),
        words[2..].map(word => notation.parse_slot(word)),
      )
      ["blend"] => route.blend(reef)
      ["wait"] => route.add(:wait)
      ["wait", count] => route.wait(count)
      else => fail refusal.because("That isn't a command, or it has the wrong words. Try help.")
    }
  }

  route.steps
}

fn Route.go(edit self, word: Str) {
  if Direction.from_name(word) is some(direction) {
    to = places.neighbor(@pose.place, direction) else fail refusal.because("The reef ends there.")
    return @add(:swim(to))
  }

  goal = places.parse(word) catch e {
    fail refusal.because("Go n, s, e, w or to a rock. {e.reason}")
  }

  while @pose.place != goal { @add(:swim(places.next_toward(@pose.place, goal))) }
}

// Copies these slots from a disguise, in this order. One that's already right takes no tick.
fn Route.wear(edit self, disguise: Skin, slots: [Slot]) {
  for slot in slots {
    patch = disguise.slots[slot]
    if @pose.skin.slots[slot] != patch { @add(:paint(Change { slot, patch })) }
  }
}

// The helper works on the rock that the route has reached, and the skin that it has by then.
fn Route.blend(edit self, reef: Reef) {
  for change in helper.blend(@pose.skin, reef.rock(@pose.place)) { @add(:paint(change)) }
}

fn Route.wait(edit self, word: Str) {
  count = word.parse_digits(10) else fail refusal.because("Wait for a number of ticks.")
  for _ in 0..count { @add(:wait) }
}

// Words a step as the order that asks for it.
pub fn step_text(step: Step) -> Text {
  match step {
    :swim(to) => "go {if to == places.den { "den" } else { "{to}" }}"
    :paint(change) => "paint {notation.change_text(change)}"
    :wait => "wait"
  }
}
