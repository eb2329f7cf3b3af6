// Shows how convincing a sequence of steps would be at each tick, without taking them.
part of rehearsal

// One tick of a rehearsal. `alarms` is how much the alarm would rise under a grouper that's 0, 1 or
// 2 rocks away.
data Row { step: Step, place: Place, glare: Size, alarms: [Int; 3] }

// Shows the steps as they'd go if they were added to the plan now.
fn rows(me: Octopus, steps: [Step], reef: Reef, now: Size) -> Text {
  outlooks = forecast.of(me, steps, reef, now).outlooks
  table_text(rows_for(me.planned_pose(), steps, reef), outlooks[min(me.plan.size, outlooks.size)..])
}

fn rows_for(start: Pose, steps: [Step], reef: Reef) -> List<Row> {
  claim result.size == steps.size
  claim every at, row in result {
    row == row_for(start.after_all(steps[..at + 1]), steps[at], reef)
  }

  var shown = List<Row>(), pose = start
  for done, step in steps {
    invariant pose == start.after_all(steps[..done]) and shown.size == done

    pose = pose.after(step)
    shown.push(row_for(pose, step, reef))
  }

  shown
}

// `pose` is the one that the step leads to.
fn row_for(pose: Pose, step: Step, reef: Reef) -> Row {
  var row = Row { step, place: pose.place, glare: pose.glare(reef), alarms: [0; 3] }
  if pose.place == places.den { return row }
  for distance in 0..3 {
    row.alarms[distance] = groupers.suspicion(row.glare, step is :swim(_), distance)
  }

  row
}

// **Rehearsals come true.** `life` is an octopus before each tick, from when `steps` were put after
// its `earlier` plan. As long as it carries on, each row has the step that it takes, the rock and
// the edges that it then has, and what the grouper who is watching adds to its alarm.
pub proof fn rehearsals_come_true(
  life: [Octopus],
  earlier: [Step],
  steps: [Step],
  at: Size,
  reef: Reef,
  now: Size,
) {
  require at < steps.size, life.size == earlier.size + at + 1, life[0].plan == earlier + steps
  require every tick in 1..life.size { life[tick].carries_on_from(life[tick - 1]) }

  spec row = rows_for(life[0].pose.after_all(earlier), steps, reef)[at]
  spec me = life[life.size - 1]
  claim row.step == me.next_step()
    and row.place == me.next_pose().place
    and row.glare == me.next_pose().glare(reef)
  claim (me.next_sighting(reef, now)?.suspicion else 0)
    == if groupers.watcher(row.place, now) is some(it) { row.alarms[it.distance] } else { 0 }

  plan = earlier + steps
  prove every tick in 0..life.size {
    life[tick].plan == plan[tick..] and life[tick].pose == life[0].pose.after_all(plan[..tick])
  }

  prove plan[..life.size] == earlier + steps[..at + 1]
  octopus.steps_join(life[0].pose, earlier, steps[..at + 1])
  prove me.next_pose() == life[0].pose.after_all(plan[..life.size])
}

// The outlooks stop at the row that's spotted, so there may be fewer of them.
fn table_text(shown: [Row], outlooks: [Outlook]) -> Text {
  var lines: List<Text> = [
    "tick  step                       rock  edges  alarm from 2, 1  watcher,   alarm",
    "                                              or 0 rocks away  distance   after",
  ]
  for at, row in shown {
    step = orders.step_text(row.step).pad_end(25)
    outlook = if outlooks.get(at) is some(it) { outlook_text(it) } else { "" }
    lines.push(
      "{column(at + 1, 4)}  {step}{column(row.place, 6)}{column(row.glare, 7)}  {risk_text(row).pad_end(17)}{outlook}"
    )
  }

  drawing.page(lines)
}

fn outlook_text(outlook: Outlook) -> Text {
  watcher = if outlook.watcher is some(it) {
    "{it.grouper.title.pad_end(5)} {it.distance}"
  } else {
    "-"
  }

  alarm = if outlook.alarm == octopus.alarm_limit { "spotted" } else { "{outlook.alarm}" }
  watcher.pad_end(8) + alarm.pad_start(8)
}

fn risk_text(row: Row) -> Text {
  if row.place == places.den { return "safe in the den" }
  if row.alarms.all(alarm => alarm == 0) { return "unnoticed" }
  row.alarms.reversed().map(alarm => "+{alarm}".pad_end(5)).join("")
}

fn column(number: Int, width: Int) -> Text { "{number}".pad_start(width) }
