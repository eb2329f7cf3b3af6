// Shows how convincing a sequence of steps would be at each tick, without taking them.
import ./drawing
import ./groupers { Distance }
import ./octopus { Pose, Step }
import ./orders
import ./places
import ./reef { Reef }

pub fn rehearse(start: Pose, steps: [Step], reef: Reef) -> Text {
  var lines: List<Text> = [
    "tick  step                       rock  edges  alarm from 2, 1 or 0 rocks away",
  ]
  var pose = start
  for at, step in steps {
    pose = pose.after(step)
    glare = pose.glare(reef)
    risk = risk_text(pose, glare, step is :swim(_))
    lines.push(
      "{column(at + 1, 4)}  {orders.step_text(step).pad_end(25)}{column(pose.place, 6)}{column(glare, 7)}  {risk}"
    )
  }

  drawing.page(lines)
}

fn risk_text(pose: Pose, glare: Size, has_moved: Bool) -> Text {
  if pose.place == places.den { return "safe in the den" }
  distances: List<Distance> = [2, 1, 0]
  alarms = distances.map(distance => groupers.suspicion(glare, has_moved, distance))
  if alarms.all(alarm => alarm == 0) { return "unnoticed" }
  alarms.map(alarm => "+{alarm}".pad_end(5)).join("")
}

fn column(number: Int, width: Int) -> Text { "{number}".pad_start(width) }
