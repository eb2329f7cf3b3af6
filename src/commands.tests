// Plays whole games of generated commands, through the same function as a client's lines.
import ./groupers
import ./helpers { Play, ready_to_hunt, stripy }
import ./skin { Change }
import ./wardrobe { check_undo }
import ./warnings { check_warning }

type Who = ann | bo
type Label = a | b
type Small = Int where 0 <= it <= 3

type Move =
  | ticks(Small)
  | rejoin(Who)
  | typed(Who, Text)
  | words(Who, List<u8>)
  | paint(Who, Change)
  | visit(Who, Place)
  | stop(Who)
  | sketch(Who, Label, Place)
  | design(Who, Label, Change)
  | save(Who, Label)
  | wear(Who, Label)
  | sell(Who, Label, Small)
  | price(Who, Small, Small)
  | buy(Who, Small, Label)

const vocabulary: List<Text> = """
  go paint wait lurk wear blend try do stop plan look map hint why who design sketch save show forget
  wardrobe market sell price unsell buy color on ; , 0 1 5 6 31 59 den n e a all a1:h6 moss none -1
  """.words()
  .map(word => copy word)

// Whatever the line is, its reply has the right undo and the right warning.
fn check_line(edit play: Play, name: Name, line: Str) {
  before = copy play.game.players.at(name)
  reply = play.send(name, line) catch _ { "refused" }
  check_undo(reply, before.wardrobe, play, name)
  has_new_plan = play.game.octopus(name).plan != before.octopus.plan
  if has_new_plan or reply.starts_with("Planned") or reply.starts_with("You keep still") {
    check_warning(reply, play.game, name)
  }
}

fn tick_and_check(edit game: Game) {
  before = Who.all.map(who => copy game.octopus(who.name))
  game.tick()
  for at, who in Who.all {
    was = before[at]
    now = game.octopus(who.name)
    expect [0, 1, 2, 3, 4].count(slot => now.pose.skin.slots[slot] != was.pose.skin.slots[slot])
      <= 1

    is_still = was.plan.first() is not some(:swim(_))
    rock = game.reef.rock(was.pose.place)
    picture = now.pose.skin.picture()
    is_perfect =
      List.filled_by(48, cell => rock[cell] is none or rock[cell] == picture[cell]).all(it => it)
    if is_still and is_perfect {
      expect now.pose.place == was.pose.place and now.alarm <= was.alarm
    }
  }
}

test "whatever players type, the rules hold and nothing panics" (moves: List<Move>) {
  var play = Play(["ann", "bo"])
  for move in moves {
    (who, line) = match move {
      :ticks(count) => {
        for _ in 0..5 * count { tick_and_check(edit play.game) }
        continue
      }
      :rejoin(who) => {
        play.game.leave(who.name)
        play.game.join(who.name)
        continue
      }
      :typed(who, text) => (who, copy text)
      :words(who, picks) => (who, picks.map(pick => vocabulary[pick % vocabulary.size]).join(" "))
      :paint(who, change) => (who, "paint {notation.change_text(change)}")
      :visit(who, place) => (who, "go {place}; blend")
      :stop(who) => (who, "stop")
      :sketch(who, label, place) => (who, "sketch {label.name} {place}")
      :design(who, label, change) => (who, "design {label.name} {notation.change_text(change)}")
      :save(who, label) => (who, "save {label.name}")
      :wear(who, label) => (who, "wear {label.name}")
      :sell(who, label, price) => (who, "sell {label.name} {price}")
      :price(who, number, price) => (who, "price {number} {price}")
      :buy(who, number, label) => (who, "buy {number} {label.name}")
    }

    check_line(edit play, who.name, line)
  }

  for who in Who.all {
    for view in ["map", "why", "market", "who"] { _ = play.send(who.name, view) }
  }
}

type Order = go(Place) | go_near(Place) | home | paint(Change) | blend | wait(Pause) | lurk
type Pause = Int where it == 2 or it == 5

fn order_text(it: Order) -> Text {
  match it {
    :go(place) => "go {place}"
    :go_near(place) => "go {place - place % 10 / 2}"  // Lurks seldom get a player any farther.
    :home => "go den"
    :paint(change) => "paint {notation.change_text(change)}"
    :blend => "blend"
    :wait(ticks) => "wait {ticks}"
    :lurk => "lurk"
  }
}

// A lurk's length depends on when `do` is typed.
type FixedOrders = List<Order> where 1 <= it.size <= 3 and not it.has(:lurk)

// Reads the printed table back, so this covers the wording that the proofs leave out.
test "the ticks after do are as try showed, though it was typed during another plan" (
  tried: FixedOrders,
  start: u8,
  delay: Small,
) {
  var play = Play(["ann"])
  play.pass(start)
  _ = play.send("ann", "paint 1 all chalk; wait; go 31")
  shown = play.send("ann", "try {tried.map(order_text).join("; ")}; wait").lines()
  for tick in 0..=3 {
    if tick == delay { _ = play.send("ann", "do") }
    if tick < 3 { play.pass(1) }
  }

  rows = shown[2..shown.size - 2]
  expect play.plan_size("ann") == rows.size
  for row in rows {
    was = copy play.game.octopus("ann")
    play.pass(1)
    pose = was.pose.after(was.plan[0])
    expect row[6..31].trim() == orders.step_text(was.plan[0])
    expect row[31..44].words().list() == ["{pose.place}", "{pose.glare(play.game.reef)}"]

    alarms = row[44..min(row.size, 61)].words().filter_map(word => word.to_int())
    rise = if groupers.watcher(pose.place, play.game.now) is some(it) and not alarms.is_empty() {
      alarms[2 - it.distance]
    } else {
      0
    }

    me = play.game.octopus("ann")
    if was.alarm + rise >= 100 {
      expect me.pose.place == 30 and play.game.players.at("ann").last_sighting?.suspicion == rise
      return
    }

    expect me.pose == pose
    expect me.alarm == if rise > 0 { was.alarm + rise } else { max(was.alarm - 10, 0) }
  }
}

test "do plans nothing once the rehearsal is out of date" {
  var play = Play(["ann"])
  _ = play.send("ann", "design it {stripy}")
  _ = play.send("ann", "wait; go 20")
  _ = play.send("ann", "try wear it; go s e")
  _ = play.send("ann", each("stop", "go n", "design it 1 all plum", "do"))

  planned = copy play.game.octopus("ann").plan
  expect play.send("ann", "do") fails Refusal { .. }
  expect play.game.octopus("ann").plan == planned
}

test "do plans nothing for a player who has been spotted since the rehearsal" {
  var play = Play(["ann"])
  _ = play.send("ann", "go 33")
  _ = play.send("ann", "try go n")
  while play.game.players.at("ann").last_sighting?.is_spotted != true { play.pass(1) }

  expect play.send("ann", "do") fails Refusal { .. }
  expect play.game.octopus("ann").plan.is_empty()
}

test "every one of a long line of orders is rehearsed and planned" {
  var play = Play(["ann"])
  line = List.filled(30, "go e; go w").join("; ")
  expect play.send("ann", "try {line}").lines().size == 2 + 60 + 2
  expect play.send("ann", "do")
    == "Planned 60 steps.\nWarning: Mabel spots you on rock 31 in 41 ticks.\n"
}

test "try refuses orders that the plan has no room for" {
  var play = Play(["ann"])
  _ = play.send("ann", "wait 59")
  expect play.send("ann", each("try go e e", "try lurk; go e e")) fails Refusal {
    reason: "A plan can have at most 60 steps.",
    preface: "",
  }

  expect play.send("ann", "try go e").contains("go 31")
}

// ## Forecasts

// A rehearsal's rows, which begin with a tick's number.
fn rows_in(reply: Str) -> List<Text> {
  reply.lines().filter(line => line.first_bytes(4).trim().to_int() is not none).map(row => copy row)
}

// What each row has after the columns that don't depend on the time.
fn forecasts_in(reply: Str) -> List<Text> {
  rows_in(reply).map(row => row.pad_end(80)[61..].words().list().join(" "))
}

test "try forecasts each row up to the one that's spotted, and do plans them all" {
  var play = ready_to_hunt()
  reply = play.send("ann", "try go 39")
  expect forecasts_in(reply)
    == ["- 0", "Mabel 2 62", "- 52", "- 42", "- 32", "Bruno 2 spotted", "", "", ""]
  expect reply.contains("\nBruno spots you on rock 36 in 6 ticks.\n")
  expect play.send("ann", "do")
    == "Planned 9 steps.\nWarning: Bruno spots you on rock 36 in 6 ticks.\n"
}

test "a forecast allows for the present alarm and plan, and its verdict counts from now" {
  var play = ready_to_hunt()
  _ = play.send("ann", "go 34")
  play.pass(2)
  reply = play.send("ann", "try go 36")
  expect forecasts_in(reply) == ["- 32", "Bruno 2 spotted"]
  expect reply.contains("\nBruno spots you on rock 36 in 4 ticks.\n")

  _ = play.send("ann", "stop")
  expect play.send("ann", "try wait 0")
    .contains("\nYou get through, with an alarm of 62. If you then")
}

test "no row has a forecast if the earlier plan gets the player spotted" {
  var play = ready_to_hunt()
  _ = play.send("ann", "go 39")
  reply = play.send("ann", "try go w w")
  expect forecasts_in(reply) == ["", ""]
  expect reply.contains("\nBruno spots you on rock 36 in 6 ticks.\n")
}

test "the widest row fits in 80 columns" {
  var play = ready_to_hunt()
  reply = play.send(
    "ann",
    "try paint 5 a1:h6 coral|slate; go 33; {"paint 5 a1:h5 coral-slate;".repeat(9)}",
  )
  expect reply.contains("spotted") and rows_in(reply).all(row => row.size <= 80)
}

// ## Lurks

test "a lurk waits until the whole line is safe, though it may be noticed" {
  var play = ready_to_hunt(), highest = 0
  _ = play.send("ann", "wear s; go 23; wait 5; go den")
  _ = play.send("ann", "stop")
  expect play.send("ann", "wear s; lurk; go 23; wait 5; go den")
    == "Planned 19 steps.\nYou lurk for 4 ticks.\n"
  expect play.send("ann", "plan").contains("coral|slate; wait; wait; wait; wait; go 31;")
  for _ in 0..19 {
    play.pass(1)
    highest = max(highest, play.game.octopus("ann").alarm)
  }

  expect highest == 82 and not play.game.take_news("ann").contains("spots you")
}

test "a tie goes to the longest first lurk" {
  var play = ready_to_hunt()
  expect play.send("ann", "try wear s; wait 3; go 23; wait 6; go den").contains("You get through")
  expect play.send("ann", "wear s; lurk; go 23; wait 5; lurk; go den")
    == "Planned 19 steps.\nYou lurk for 4 and 0 ticks.\n"
}

test "a line that no lengths make safe is refused at its obstacle, and another lurk can mend it" {
  var play = ready_to_hunt()
  expect play.send("ann", "wear d; lurk; go 35; wait 5; go den") fails Refusal {
    reason: "No lurking gets you past step 17, go 33, on rock 33.",
    preface: "",
  }

  expect play.plan_size("ann") == 0
  expect play.send("ann", "wear d; lurk; go 35; wait 5; lurk; go den")
    == "Planned 27 steps.\nYou lurk for 3 and 4 ticks.\n"
}

test "a lurk is refused if the earlier plan gets the player spotted" {
  var play = ready_to_hunt()
  _ = play.send("ann", "go 39")
  expect play.send("ann", each("lurk; go den", "lurk")) fails Refusal {
    reason: "Your earlier plan gets you spotted: Bruno spots you on rock 36 in 6 ticks.",
    preface: "",
  }

  expect play.plan_size("ann") == 9
}

test "do chooses the lengths afresh" {
  line = "wear s; lurk; go 34; wait 5; go den"
  var play = ready_to_hunt()
  reply = play.send("ann", "try {line}")
  expect rows_in(reply).size == 15 and reply.contains("\nYou lurk for 0 ticks.\n")
  play.pass(5)
  expect play.send("ann", "do") == "Planned 25 steps.\nYou lurk for 10 ticks.\n"

  play = ready_to_hunt()
  _ = play.send("ann", "wait 5")
  expect rows_in(play.send("ann", "try {line}")).size == 25
  expect play.send("ann", line) == "Planned 25 steps.\nYou lurk for 10 ticks.\n"
}

test "lurks get only the room that the plan and the line's other steps leave" {
  var play = ready_to_hunt()
  _ = play.send("ann", "wait 5")
  line = "wear s; lurk; go 34; wait 5; go den"
  expect play.send("ann", "{line}; wait 41") fails Refusal {
    reason: "A plan can have at most 60 steps.",
    preface: "",
  }

  expect play.send("ann", "{line}; wait 31") fails Refusal { .. }
  expect play.send("ann", "{line}; wait 30") == "Planned 55 steps.\nYou lurk for 10 ticks.\n"
}

test "do is refused while no lengths are safe" {
  var play = ready_to_hunt()
  _ = play.send("ann", "try wear s; lurk; go 34; wait 5; go den; wait 40")
  play.pass(5)
  expect play.send("ann", "do") fails Refusal { .. }
  expect play.plan_size("ann") == 0
  play.pass(5)
  expect play.send("ann", "do") == "Planned 60 steps.\nYou lurk for 5 ticks.\n"
}

test "do keeps a lurk where it was shown, if a changed disguise leaves the steps the same" {
  var play = ready_to_hunt()
  _ = play.send("ann", "design half 1 all chalk")
  _ = play.send("ann", "try wear half; lurk; wear s; go 23; wait 5; go den")
  _ = play.send("ann", "design half 2 b2:e5 coral|slate")
  _ = play.send("ann", "do")
  expect play.send("ann", "plan").starts_with("paint 1 all chalk; wait; wait; wait; wait; paint 2")
}

type Orders = List<Order> where it.size <= 5

test "the printed forecast comes true, and a lurk keeps its promise, whatever another player does" (
  tried: Orders,
  start: u8,
  head_start: Small,
  meddling: List<u8>,
) {
  var play = ready_to_hunt()
  play.join("bo")
  play.pass(start)
  _ = play.send("ann", "wear s; go 31")
  play.pass(head_start)

  line = "{tried.map(order_text).join("; ")}; wait"
  shown = play.send("ann", "try {line}") catch _ {
    expect play.send("ann", line) fails Refusal { .. }
    expect play.plan_size("ann") == 3 - head_start
    return
  }

  earlier = play.plan_size("ann")
  planned = play.send("ann", "do")
  lengths = shown.lines().filter(it => it.starts_with("You lurk"))
  expect planned.lines().filter(it => it.starts_with("You lurk")) == lengths
  expect lengths.size == if tried.has(:lurk) { 1 } else { 0 }

  forecasts = forecasts_in(shown)
  expect play.plan_size("ann") == earlier + forecasts.size
  for tick in 1..=play.plan_size("ann") {
    if meddling.get(tick) is some(pick) {
      _ = play.send("bo", ["{line}", "stop", "go 33", "do"][pick % 4]) catch _ { "" }
    }

    was = copy play.game.octopus("ann")
    place = was.pose.after(was.plan[0]).place
    play.pass(1)
    me = play.game.players.at("ann")
    watcher = groupers.watcher(place, play.game.now)
    who = if watcher is some(it) { "{it.grouper.title} {it.distance}" } else { "-" }
    if me.last_sighting is some(seen) and seen.is_spotted {
      expect not tried.has(:lurk)
      expect forecasts[tick - earlier - 1] == "{who} spotted"
      expect forecasts[tick - earlier..].all(it => it.is_empty())
      spotting = "{seen.watcher.grouper.title} spots you on rock {place} in {tick.with_noun("tick", "ticks")}.\n"
      expect shown.contains("\n{spotting}") and planned.ends_with("Warning: {spotting}")
      return
    }

    if tick > earlier {
      expect forecasts[tick - earlier - 1] == "{who} {me.octopus.alarm}"
    }
  }

  expect shown.contains("You get through, with an alarm of {play.game.octopus("ann").alarm}.")
  expect not planned.contains("Warning")
}
