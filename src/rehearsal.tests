import ./helpers { Play, ready_to_hunt, stripy }
import ./notation
import ./skin { Change }

// ## What try shows

// A rehearsal's rows, which begin with a tick's number.
fn rows_in(reply: Str) -> List<Text> {
  reply.lines().filter(line => line.first_bytes(4).trim().to_int() is not none).map(row => copy row)
}

// What each row has after the columns that don't depend on the time.
fn forecasts_in(reply: Str) -> List<Text> {
  rows_in(reply).map(row => row.pad_end(80)[61..].words().list().join(" "))
}

test "try forecasts each row up to the one that's spotted, and do plans them all" {
  var play = ready_to_hunt()
  reply = play.send("ann", "try go 39")
  expect forecasts_in(reply)
    == ["- 0", "Mabel 2 62", "- 52", "- 42", "- 32", "Bruno 2 spotted", "", "", ""]
  expect reply.contains("\nBruno spots you on rock 36 in 6 ticks.\n")
  expect play.send("ann", "do")
    == "Planned 9 steps.\nWarning: Bruno spots you on rock 36 in 6 ticks.\n"
}

test "a forecast allows for the present alarm and plan, and its verdict counts from now" {
  var play = ready_to_hunt()
  _ = play.send("ann", "go 34")
  play.pass(2)
  reply = play.send("ann", "try go 36")
  expect forecasts_in(reply) == ["- 32", "Bruno 2 spotted"]
  expect reply.contains("\nBruno spots you on rock 36 in 4 ticks.\n")

  _ = play.send("ann", "stop")
  expect play.send("ann", "try wait 0")
    .contains("\nYou get through, with an alarm of 62. If you then")
}

test "no row has a forecast if the earlier plan gets the player spotted" {
  var play = ready_to_hunt()
  _ = play.send("ann", "go 39")
  reply = play.send("ann", "try go w w")
  expect forecasts_in(reply) == ["", ""]
  expect reply.contains("\nBruno spots you on rock 36 in 6 ticks.\n")
}

test "the widest row fits in 80 columns" {
  var play = ready_to_hunt()
  reply = play.send(
    "ann",
    "try paint 5 a1:h6 coral|slate; go 33; {"paint 5 a1:h5 coral-slate;".repeat(9)}",
  )
  expect reply.contains("spotted") and rows_in(reply).all(row => row.size <= 80)
}

test "every one of a long line of orders is rehearsed and planned" {
  var play = Play(["ann"])
  line = List.filled(30, "go e; go w").join("; ")
  expect play.send("ann", "try {line}").lines().size == 2 + 60 + 2
  expect play.send("ann", "do")
    == "Planned 60 steps.\nWarning: Mabel spots you on rock 31 in 41 ticks.\n"
}

test "try refuses orders that the plan has no room for" {
  var play = Play(["ann"])
  _ = play.send("ann", "wait 59")
  expect play.send("ann", each("try go e e", "try lurk; go e e")) fails Refusal {
    reason: "A plan can have at most 60 steps.",
    preface: "",
  }

  expect play.send("ann", "try go e").contains("go 31")
}

// ## What do plans

test "do plans nothing once the rehearsal is out of date" {
  var play = Play(["ann"])
  _ = play.send("ann", "design it {stripy}")
  _ = play.send("ann", "wait; go 20")
  _ = play.send("ann", "try wear it; go s e")
  _ = play.send("ann", each("stop", "go n", "design it 1 all plum", "do"))

  planned = copy play.game.octopus("ann").plan
  expect play.send("ann", "do") fails Refusal { .. }
  expect play.game.octopus("ann").plan == planned
}

test "do plans nothing for a player who has been spotted since the rehearsal" {
  var play = Play(["ann"])
  _ = play.send("ann", "go 33")
  _ = play.send("ann", "try go n")
  while play.game.players.at("ann").last_sighting?.is_spotted != true { play.pass(1) }

  expect play.send("ann", "do") fails Refusal { .. }
  expect play.game.octopus("ann").plan.is_empty()
}

test "do chooses the lengths afresh" {
  line = "wear s; lurk; go 34; wait 5; go den"
  var play = ready_to_hunt()
  reply = play.send("ann", "try {line}")
  expect rows_in(reply).size == 15 and reply.contains("\nYou lurk for 0 ticks.\n")
  play.pass(5)
  expect play.send("ann", "do") == "Planned 25 steps.\nYou lurk for 10 ticks.\n"

  play = ready_to_hunt()
  _ = play.send("ann", "wait 5")
  expect rows_in(play.send("ann", "try {line}")).size == 25
  expect play.send("ann", line) == "Planned 25 steps.\nYou lurk for 10 ticks.\n"
}

test "do is refused while no lengths are safe" {
  var play = ready_to_hunt()
  _ = play.send("ann", "try wear s; lurk; go 34; wait 5; go den; wait 40")
  play.pass(5)
  expect play.send("ann", "do") fails Refusal { .. }
  expect play.plan_size("ann") == 0
  play.pass(5)
  expect play.send("ann", "do") == "Planned 60 steps.\nYou lurk for 5 ticks.\n"
}

test "do keeps a lurk where it was shown, if a changed disguise leaves the steps the same" {
  var play = ready_to_hunt()
  _ = play.send("ann", "design half 1 all chalk")
  _ = play.send("ann", "try wear half; lurk; wear s; go 23; wait 5; go den")
  _ = play.send("ann", "design half 2 b2:e5 coral|slate")
  _ = play.send("ann", "do")
  expect play.send("ann", "plan").starts_with("paint 1 all chalk; wait; wait; wait; wait; paint 2")
}

// ## Against real ticks

type Order = go(Place) | go_near(Place) | home | paint(Change) | blend | wait(Pause) | lurk

type Pause = Int where it == 2 or it == 5

fn order_text(it: Order) -> Text {
  match it {
    :go(place) => "go {place}"
    :go_near(place) => "go {place - place % 10 / 2}"  // Lurks seldom get a player any farther.
    :home => "go den"
    :paint(change) => "paint {notation.change_text(change)}"
    :blend => "blend"
    :wait(ticks) => "wait {ticks}"
    :lurk => "lurk"
  }
}

type Delay = Int where 0 <= it <= 3

// A lurk's length depends on when `do` is typed.
type FixedOrders = List<Order> where 1 <= it.size <= 3 and not it.has(:lurk)

// Reads the printed table back, so this covers the wording that the proofs leave out.
test "the ticks after do are as try showed, though it was typed during another plan" (
  tried: FixedOrders,
  start: u8,
  delay: Delay,
) {
  var play = Play(["ann"])
  play.pass(start)
  _ = play.send("ann", "paint 1 all chalk; wait; go 31")
  shown = play.send("ann", "try {tried.map(order_text).join("; ")}; wait").lines()
  for tick in 0..=3 {
    if tick == delay { _ = play.send("ann", "do") }
    if tick < 3 { play.pass(1) }
  }

  rows = shown[2..shown.size - 2]
  expect play.plan_size("ann") == rows.size
  for row in rows {
    was = copy play.game.octopus("ann")
    play.pass(1)
    pose = was.pose.after(was.plan[0])
    expect row[6..31].trim() == orders.step_text(was.plan[0])
    expect row[31..44].words().list() == ["{pose.place}", "{pose.glare(play.game.reef)}"]

    alarms = row[44..min(row.size, 61)].words().filter_map(word => word.to_int())
    rise = if groupers.watcher(pose.place, play.game.now) is some(it) and not alarms.is_empty() {
      alarms[2 - it.distance]
    } else {
      0
    }

    me = play.game.octopus("ann")
    if was.alarm + rise >= 100 {
      expect me.pose.place == 30 and play.game.players.at("ann").last_sighting?.suspicion == rise
      return
    }

    expect me.pose == pose
    expect me.alarm == if rise > 0 { was.alarm + rise } else { max(was.alarm - 10, 0) }
  }
}

type Orders = List<Order> where it.size <= 5

test "the printed forecast comes true, and a lurk keeps its promise, whatever another player does" (
  tried: Orders,
  start: u8,
  head_start: Delay,
  meddling: List<u8>,
) {
  var play = ready_to_hunt()
  play.join("bo")
  play.pass(start)
  _ = play.send("ann", "wear s; go 31")
  play.pass(head_start)

  line = "{tried.map(order_text).join("; ")}; wait"
  shown = play.send("ann", "try {line}") catch _ {
    expect play.send("ann", line) fails Refusal { .. }
    expect play.plan_size("ann") == 3 - head_start
    return
  }

  earlier = play.plan_size("ann")
  planned = play.send("ann", "do")
  lengths = shown.lines().filter(it => it.starts_with("You lurk"))
  expect planned.lines().filter(it => it.starts_with("You lurk")) == lengths
  expect lengths.size == if tried.has(:lurk) { 1 } else { 0 }

  forecasts = forecasts_in(shown)
  expect play.plan_size("ann") == earlier + forecasts.size
  for tick in 1..=play.plan_size("ann") {
    if meddling.get(tick) is some(pick) {
      _ = play.send("bo", ["{line}", "stop", "go 33", "do"][pick % 4]) catch _ { "" }
    }

    was = copy play.game.octopus("ann")
    place = was.pose.after(was.plan[0]).place
    play.pass(1)
    me = play.game.players.at("ann")
    watcher = groupers.watcher(place, play.game.now)
    who = if watcher is some(it) { "{it.grouper.title} {it.distance}" } else { "-" }
    if me.last_sighting is some(seen) and seen.is_spotted {
      expect not tried.has(:lurk)
      expect forecasts[tick - earlier - 1] == "{who} spotted"
      expect forecasts[tick - earlier..].all(it => it.is_empty())
      spotting = "{seen.watcher.grouper.title} spots you on rock {place} in {tick.with_noun("tick", "ticks")}.\n"
      expect shown.contains("\n{spotting}") and planned.ends_with("Warning: {spotting}")
      return
    }

    if tick > earlier {
      expect forecasts[tick - earlier - 1] == "{who} {me.octopus.alarm}"
    }
  }

  expect shown.contains("You get through, with an alarm of {play.game.octopus("ann").alarm}.")
  expect not planned.contains("Warning")
}
