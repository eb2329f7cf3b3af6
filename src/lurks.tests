import random { Rng }
import ./helper
import ./helpers { ready_to_hunt }
import ./skin { Skin }
import ./wardrobe { Wardrobe }

// ## What players read

test "a lurk waits until the whole line is safe, though it may be noticed" {
  var play = ready_to_hunt(), highest = 0
  _ = play.send("ann", "wear s; go 23; wait 5; go den")
  _ = play.send("ann", "stop")
  expect play.send("ann", "wear s; lurk; go 23; wait 5; go den")
    == "Planned 19 steps.\nYou lurk for 4 ticks.\n"
  expect play.send("ann", "plan").contains("coral|slate; wait; wait; wait; wait; go 31;")
  for _ in 0..19 {
    play.pass(1)
    highest = max(highest, play.game.octopus("ann").alarm)
  }

  expect highest == 82 and not play.game.take_news("ann").contains("spots you")
}

test "a tie goes to the longest first lurk" {
  var play = ready_to_hunt()
  expect play.send("ann", "try wear s; wait 3; go 23; wait 6; go den").contains("You get through")
  expect play.send("ann", "wear s; lurk; go 23; wait 5; lurk; go den")
    == "Planned 19 steps.\nYou lurk for 4 and 0 ticks.\n"
}

test "a line that no lengths make safe is refused at its obstacle, and another lurk can mend it" {
  var play = ready_to_hunt()
  expect play.send("ann", "wear d; lurk; go 35; wait 5; go den") fails Refusal {
    reason: "No lurking gets you past step 17, go 33, on rock 33.",
    preface: "",
  }

  expect play.plan_size("ann") == 0
  expect play.send("ann", "wear d; lurk; go 35; wait 5; lurk; go den")
    == "Planned 27 steps.\nYou lurk for 3 and 4 ticks.\n"
}

test "a lurk is refused if the earlier plan gets the player spotted" {
  var play = ready_to_hunt()
  _ = play.send("ann", "go 39")
  expect play.send("ann", each("lurk; go den", "lurk")) fails Refusal {
    reason: "Your earlier plan gets you spotted: Bruno spots you on rock 36 in 6 ticks.",
    preface: "",
  }

  expect play.plan_size("ann") == 9
}

test "lurks get only the room that the plan and the line's other steps leave" {
  var play = ready_to_hunt()
  _ = play.send("ann", "wait 5")
  line = "wear s; lurk; go 34; wait 5; go den"
  expect play.send("ann", "{line}; wait 41") fails Refusal {
    reason: "A plan can have at most 60 steps.",
    preface: "",
  }

  expect play.send("ann", "{line}; wait 31") fails Refusal { .. }
  expect play.send("ann", "{line}; wait 30") == "Planned 55 steps.\nYou lurk for 10 ticks.\n"
}

expect Schedule { steps: [], lengths: [1] }.lengths_text() == "You lurk for 1 tick.\n"

expect Schedule { steps: [], lengths: [2, 0, 1] }.lengths_text()
  == "You lurk for 2, 0 and 1 ticks.\n"

// ## Against real ticks, for every choice of lengths

// `passed` is how many of the line's steps it took unspotted, not counting its lurks' waits.
data Trial { lengths: List<Size>, steps: List<Step>, passed: Int, is_safe: Bool }

// Returns whether the octopus takes this step unspotted.
fn survives(edit me: Octopus, step: Step, reef: Reef, now: Size) -> Bool {
  me.extend_plan([step])
  me.tick(reef, now).sighting?.is_spotted != true
}

// Plays out every choice that fits, each until it's finished or spotted.
fn trials(
  start: Octopus,
  cues: [Cue],
  so_far: Trial,
  room: Int,
  reef: Reef,
  now: Size,
) -> List<Trial> {
  cue = cues.first() else return [Trial { ..so_far, is_safe: true }]
  var me = copy start, trial = copy so_far
  if cue is :step(step) {
    if not survives(edit me, step, reef, now + 1) { return [trial] }
    trial.steps.push(step)
    trial.passed += 1
    return trials(me, cues[1..], trial, room, reef, now + 1)
  }

  var all = List<Trial>()
  for length in 0..=room {
    trial.lengths = so_far.lengths + [Size(length)]
    all.append(trials(me, cues[1..], trial, room - length, reef, now + length))
    if not survives(edit me, :wait, reef, now + length + 1) { break }
    trial.steps.push(:wait)
  }

  all
}

// A hunt in the helper's sketch, with one to three lurks anywhere in it.
fn hunt(start: Pose, reef: Reef, edit rng: Rng) -> List<Cue> {
  goal = 10 * rng.between(1, 5) + rng.between(2, 6)
  var disguises = Wardrobe()
  disguises.put("it", helper.sketch(Skin {}, reef.rock(goal)))
  var cues = orders.expand("wear it; go {goal}; wait 5; go den", start, reef, disguises)
  for _ in 0..rng.between(1, 3) { cues.insert(rng.between(0, cues.size), :lurk) }
  cues
}

test "a line gets the best lengths that are really safe, and is refused only if there are none" {
  reef = Reef(each(1, 2, 3))
  var rng = random.new(1), lurked = 0, refused = 0
  for _ in 0..300 {
    // The earlier plan leaves less room, and may end out on the reef with the alarm raised.
    var me = Octopus()
    earlier = "wait {rng.between(10, 25)}; go {[30, 31, 32, 23][rng.below(4)]}"
    me.extend_plan(orders.fixed_steps(orders.expand(earlier, me.pose, reef, Wardrobe())))
    cues = hunt(me.planned_pose(), reef, edit rng)
    fixed = cues.filter_map(cue => if cue is :step(step) { step } else { none })
    now = rng.below(1000)

    var later = copy me, is_doomed = false
    for tick in 1..=me.plan.size {
      if later.tick(reef, now + tick).sighting?.is_spotted == true { is_doomed = true }
    }

    blank = Trial { lengths: [], steps: [], passed: 0, is_safe: false }
    all = trials(later, cues, blank, 60 - me.plan.size - fixed.size, reef, now + me.plan.size)
    best = all.filter(it => it.is_safe).min_by(it => (it.steps.size, it.lengths.map(n => -n)))
    if is_doomed {
      expect refusal_of(me, cues, reef, now).starts_with("Your earlier plan gets you spotted")
    } else if best is some(it) {
      expect schedule(me, cues, reef, now) == Schedule { steps: it.steps, lengths: it.lengths }
      if it.lengths.sum() > 0 { lurked += 1 }
    } else {
      at = all.map(it => it.passed).max() else panic("zero is always a choice")
      var pose = later.pose
      for step in fixed[..at + 1] { pose = pose.after(step) }
      expect refusal_of(me, cues, reef, now)
        == "No lurking gets you past step {at + 1}, {orders.step_text(fixed[at])}, on rock {pose.place}."
      refused += 1
    }
  }

  expect lurked >= 10 and refused >= 10
}

fn refusal_of(me: Octopus, cues: [Cue], reef: Reef, now: Size) -> Text {
  _ = schedule(me, cues, reef, now) catch refused { return refused.reason }
  "it was planned"
}
