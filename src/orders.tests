import ./helpers { Play }
import ./places { Place }

const test_reef = Reef(1)

fn steps_for(line: Str, start: Pose = Pose {}) -> List<Step> {
  var disguises = Wardrobe()
  disguises.put("mossy", notation.parse_skin("1 all moss, 3 a1 plum"))
  fixed_steps(expand(line, start, test_reef, disguises))
}

fn expanded(line: Str) -> Text { steps_for(line).map(step_text).join("; ") }

expect expanded("go e n; paint 2 b2:c3 moss;; wait 2; go den")
  == "go 31; go 21; paint 2 b2:c3 moss; wait; wait; go 20; go den"

test "nobody swims off the reef, or wraps around it" {
  expect expanded(each("go w", "go n n n", "go s s s", "go 19 e")) fails Refusal {
    reason: "The reef ends there.",
    preface: "",
  }
}

test "a bad rock or a bad wait is explained, and plans nothing" {
  var play = Play(["ann"])
  for line in ["go up", "go 60"] {
    expect play.send("ann", line) fails refusal.because(
      "Go n, s, e, w or to a rock. The rocks are numbered 10 to 59."
    )
  }

  for line in ["wait -1", "go e; wait soon"] {
    expect play.send("ann", line) fails refusal.because("Wait for a number of ticks.")
  }

  expect play.send("ann", "plan") == "You have nothing planned.\n"
}

test "a plan has room for 60 steps" {
  expect steps_for("wait 60").size == 60
  expect steps_for(each("wait 60; go e", "wait 9223372036854775807")) fails Refusal { .. }
}

test "going to a rock takes a shortest way, one rock at a time" (from: Place, to: Place) {
  var here = from
  steps = steps_for("go {to}", Pose { place: from })
  for step in steps {
    :swim(next) = step else panic("going is all swimming")
    expect places.distance(here, next) == 1
    here = next
  }

  expect here == to and steps.size == places.distance(from, to)
}

test "a blend improves the match on the rock where it's carried out" (start: Pose, to: Place) {
  var pose = start
  for step in steps_for("go {to}; blend", start) {
    if step is :paint(_) {
      expect pose.after(step).glare(test_reef) < pose.glare(test_reef)
    }

    pose = pose.after(step)
  }
}

// A disguise can be put on in stages, and only what differs is painted.
expect expanded("paint 2 h6 sand; wear mossy 3; go e; wear mossy")
  == "paint 2 h6 sand; paint 3 a1 plum; go 31; paint 1 all moss; paint 2 none"

expect expanded(each("wear plain", "wear mossy 6")) fails Refusal { .. }

test "wearing a disguise ends in that disguise, whatever was worn before" (
  start: Pose,
  wanted: Skin,
) {
  var disguises = Wardrobe(), pose = start
  disguises.put("it", wanted)
  for step in fixed_steps(expand("wear it", start, test_reef, disguises)) {
    pose = pose.after(step)
  }

  expect pose.skin == wanted
}

test "a lurk takes no further words, and none of the plan's room" {
  expect expand("lurk; go e; lurk", Pose {}, test_reef, Wardrobe())
    == [:lurk, :step(:swim(31)), :lurk]
  expect steps_for("lurk; wait 60; lurk").size == 60
  expect steps_for("lurk 3") fails Refusal { .. }
}
