// These tests run the real main on a simulated network and clock.
import net
import tasks
import server/scenarios { checkpoint, close, send_sigterm, wait, write_bytes }
import ./help
import ./helpers { Play, stripy, stripy_slots }

fn with_server(scenario: fn()) {
  scenarios.run(main, settings: ["--listen", "127.0.0.1:8090", "--tick", "10s"], scenario)
}

// Sends a line on the named connection, which stays open, and returns the reply.
fn send(connection: Str, line: Str) -> Text {
  write_bytes(connection, "{line}\n", 1s).bytes().utf8_lossy()
}

fn receive(connection: Str) -> Text { write_bytes(connection, "", 1s).bytes().utf8_lossy() }

fn join(name: Str) { expect send(name, name).contains("Welcome, {name}.") }

test "players see each other come and go, and a name is free once its player has left"
    with scenarios {
  with_server(() => {
    join("ann")
    expect send("other", "Ann\r").ends_with("! That name is taken.\nWhat is your name?\n")
    expect send("other", "b o").starts_with("! A name is")
    expect send("other", "bo").starts_with("Welcome, bo.")
    expect receive("ann") == "* bo slips into the den.\n"
    expect send("ann", "who")
      == "ann: 0 banked, 0 carried, at the den\nbo: 0 banked, 0 carried, at the den\n"

    close("other")
    expect receive("ann") == "* bo drifts away.\n"
    join("bo")
    expect write_bytes("bo", "quit\n", 1s).is_closed()
  })
}

test "of those who ask for a name at once, one gets it" with scenarios {
  with_server(() => {
    replies = simulate(only: [], () => tasks.map_index(3, i => send("client-{i}", "ann")))
    expect replies.count(reply => reply.contains("Welcome, ann.")) == 1
  })
}

test "blank lines don't give a client more than a minute to give a name" with scenarios {
  with_server(() => {
    _ = send("lurker", "")
    wait(50s)
    _ = send("lurker", "")
    wait(15s)
    expect write_bytes("lurker", "", 1s).is_closed()
  })
}

fn wait_until(at: Int) { wait(Duration.from_ms(max(at - checkpoint().at, 0))) }

type Second = Int where 0 <= it <= 55
type Noise = blank | bad_name | half_a_line
type Noises = List<(Second, Noise)> where it.size <= 5

test "whatever a client sends first, it has a minute to give a name, and no more" (
  noises: Noises,
  is_in_time: Bool,
) with scenarios {
  with_server(() => {
    start = checkpoint().at
    _ = receive("ann")
    for (second, noise) in noises.sorted_by(it => it.0) {
      wait_until(start + 1000 * second)
      bytes = match noise {
        :blank => "\n"
        :bad_name => "?\n"
        :half_a_line => "?"
      }

      _ = write_bytes("ann", bytes, 100ms)
    }

    if is_in_time {
      wait_until(start + 58s.ms())
      expect send("ann", "\nann").contains("Welcome, ann.")
      wait(2m)
      expect send("ann", "plan") == "You have nothing planned.\n"
    } else {
      wait_until(start + 61s.ms())
      last = write_bytes("ann", "", 100ms)
      expect last.is_closed() and last.bytes().ends_with("! You took too long to give a name.\n")
    }
  })
}

test "a mistyped command doesn't end the game" with scenarios {
  with_server(() => {
    join("ann")
    expect send("ann", "dance").starts_with("! That isn't a command")
    expect send("ann", "wait; ".repeat(200)) == "! That line is too long.\n"
    expect send("ann", "who").contains("ann")
  })
}

const keepsake = """
  Paste these in next time:
  design mine 1 all moss, 2 none, 3 none, 4 none, 5 none
  You leave with 0 crabs. Goodbye.

  """

test "a player who is silent for an hour is sent away with their wardrobe" with scenarios {
  with_server(() => {
    join("ann")
    _ = send("ann", "design mine 1 all moss")
    wait(59m)
    expect receive("ann") == ""
    wait(2m)
    expect receive("ann") == "{keepsake}! You were silent for too long.\n"
  })
}

test "a shutdown says goodbye, and doesn't wait for an idle player" with scenarios {
  with_server(() => {
    join("ann")
    _ = send("ann", "design mine 1 all moss")
    since = checkpoint()
    send_sigterm()
    expect since.exit_codes() == [0]
    expect checkpoint().at - since.at < 1000
    expect receive("ann") == "{keepsake}! The reef is closing.\n"
  })
}

test "a player who is partway through a line that's too long gets their wardrobe at a shutdown"
    with scenarios {
  with_server(() => {
    join("ann")
    _ = send("ann", "design mine 1 all moss")
    _ = write_bytes("ann", "x".repeat(600), 1s)
    send_sigterm()
    wait(5s)
    expect receive("ann") == "{keepsake}! The reef is closing.\n"
  })
}

type LineSize = Int where 0 <= it <= 2000

test "whatever a player has sent, they're sent away with their wardrobe" (
  finished: LineSize,
  unfinished: LineSize,
  is_shutdown: Bool,
) with scenarios {
  with_server(() => {
    join("ann")
    _ = send("ann", "design mine 1 all moss")

    // A line of any size gets one reply, and takes nothing from the next.
    reply = if finished + 4 > 512 { "! That line is too long.\n" } else { "You keep still.\n" }
    expect send("ann", "{" ".repeat(finished)}stop\nplan") == "{reply}You have nothing planned.\n"

    _ = write_bytes("ann", "x".repeat(unfinished), 1s)
    if is_shutdown { send_sigterm() }
    wait(if is_shutdown { 5s } else { 61m })
    goodbye = if is_shutdown { "The reef is closing" } else { "You were silent for too long" }
    expect receive("ann") == "{keepsake}! {goodbye}.\n"
  })
}

// Sends this on a new connection and ends its input, as Ctrl-D may, but reads on until it's closed.
fn send_and_end(input: Str) -> Text {
  client = net.connect("127.0.0.1", 8090)
  client.add(input.bytes)
  Net.shutdown(client)

  var heard = List<u8>()
  while client.next() is some(bytes) { heard.extend(bytes) }
  heard.utf8_lossy()
}

const greeting = "A Few Patches of Skin\nWhat is your name?\n"

test "a player who ends their input gets their replies, and then one farewell" with scenarios {
  with_server(() => {
    heard = send_and_end("ann\ndesign stripy {stripy}\n{each("forget stripy", "quit\n")}")
    expect heard == greeting + help.welcome("ann") + """
      Kept stripy, with 2 of 5 patches.
      Paste these in next time:
      design stripy {stripy_slots}
      You leave with 0 crabs. Goodbye.

      """
  })
}

test "a client that ends its input before it has a name gets no farewell" with scenarios {
  with_server(() => { expect send_and_end(each("", "ann")) == greeting })
}

type Line = design(u8) | forget | blank | long_reply | padded(LineSize) | quit
type Lines = List<Line> where it.size <= 8

fn line_text(line: Line) -> Text {
  match line {
    :design(number) => "design d{number % 3} {number % 5 + 1} all moss"
    :forget => "forget d0"
    :blank => ""
    :long_reply => "help"
    :padded(size) => "{" ".repeat(size)}design wide 1 all sand"
    :quit => "quit"
  }
}

test "whatever a player has sent, ending their input is like a quit after their last whole line" (
  lines: Lines,
  unfinished: Line,
) with scenarios {
  with_server(() => {
    whole = "ann\n{lines.map(line => "{line_text(line)}\n").join("")}"
    on_quitting = send_and_end("{whole}quit\n")
    expect on_quitting.count("Goodbye.") == 1
    expect send_and_end(whole + line_text(unfinished)) == on_quitting
  })
}

test "players who end their input at the same time each get their own farewell, last"
    with scenarios {
  with_server(() => {
    players = ["ann", "bo", "cy"]
    heard = simulate(
      only: [],
      () => tasks.map(players, it => send_and_end("{it}\ndesign {it} 1 all moss\nsell {it} 0\n")),
    )

    for at, name in players {
      expect heard[at].contains("Listed as number") and heard[at].count("Goodbye.") == 1
      expect heard[at].ends_with(keepsake.replace("mine", name))
    }
  })
}

test "color codes are sent only to a player who asks for them" with scenarios {
  with_server(() => {
    join("ann")
    join("bo")
    _ = send("ann", "color on")
    for line in ["map", "look 34"] {
      expect send("ann", line).contains("\u{1b}[48;5;")
      expect not send("bo", line).contains("\u{1b}")
    }

    _ = send("ann", "color off")
    expect send("ann", "look 34") == send("bo", "look 34")
  })
}

test "a plan is carried out a step a tick, however fast it was typed" with scenarios {
  with_server(() => {
    join("ann")
    expect send("ann", "paint 1 all sand; paint 2 a1 moss\npaint 3 b1 plum")
      == "Planned 2 steps.\nPlanned 1 step.\n"
    expect send("ann", "wait; go w") == "! The reef ends there.\n"

    wait(10s)
    expect receive("ann") == "* paint 1 all sand (2 left)\n"
    expect send("ann", "plan") == "paint 2 a1 moss; paint 3 b1 plum\n"
    wait(10s)
    expect receive("ann") == "* paint 2 a1 moss (1 left)\n"
    expect send("ann", "stop") == "You keep still.\n"
    wait(10s)
    expect receive("ann") == ""
  })
}

test "players who type at the same time each get one step a tick, and no more" with scenarios {
  with_server(() => {
    players = ["ann", "bo", "cy", "di"]
    for name in players { join(name) }
    lines = "paint 1 all sand\npaint 2 a1 moss\nlook\npaint 3 b1 plum"
    _ = simulate(only: [], () => tasks.map(players, name => send(name, lines)))

    wait(10s)
    for name in players { expect receive(name) == "* paint 1 all sand (2 left)\n" }
    wait(10s)
    for name in players { expect receive(name) == "* paint 2 a1 moss (1 left)\n" }
  })
}

test "a bare octopus is noticed, then spotted, and can ask why" with scenarios {
  with_server(() => {
    join("ann")
    expect send("ann", "why") == "No grouper has noticed you yet.\n"
    _ = send("ann", "go 33; wait 20; go 39")
    wait(80s)
    heard = receive("ann")
    expect heard.contains("* Mabel eyes you") and heard.contains("* Mabel spots you!")
    expect send("ann", "plan") == "You have nothing planned.\n"
    expect send("ann", "map").contains("You're at the den")

    reply = send("ann", "why")
    expect reply.starts_with("Mabel spotted you from") and reply.contains("Against rock 33")
    expect reply.contains("Your outline showed: |a1 /a1 /b1")
  })
}

test "why goes on showing the sighting that raised the alarm, after the octopus has changed"
    with scenarios {
  with_server(() => {
    join("ann")
    as_seen = send("ann", "look 32")
    _ = send("ann", "go 32; go den; paint 1 all moss")
    wait(60s)
    expect receive("ann").contains("* Mabel eyes you from 2 rocks away. Alarm 62 of 100.\n")
    expect send("ann", "look 32") != as_seen

    sum = "64 edges + 20 for swimming - 22 overlooked = 62 alarm"
    expect send("ann", "why").starts_with("Mabel noticed you from 2 rocks away: {sum}.\n{as_seen}")
  })
}

test "a hint can be typed back in, and a blend follows on from what's planned" with scenarios {
  with_server(() => {
    join("ann")
    (order, rest) = send("ann", "hint").cut_text(" would take you from 40 edges to ")
    promised = (rest else "").trim().trim_suffix(".")
    expect send("ann", order) == "Planned 1 step.\n"
    wait(10s)
    expect send("ann", "look").contains("Against the den: {promised} edges.")

    _ = send("ann", "go e; blend")
    expect send("ann", "blend") == "Planned 0 steps.\n"
    expect send("ann", "hint") == "After your plan: You match rock 31 perfectly.\n"
    wait(60s)
    expect send("ann", "hint").ends_with("You match rock 31 perfectly.\n")
  })
}

test "disguises are designed, sketched, worn and pasted back in after a visit" with scenarios {
  with_server(() => {
    join("ann")
    expect send("ann", "design mine 1 all chalk") == "Kept mine, with 1 of 5 patches.\n"
    expect send("ann", "design mine 3 a1 moss, 6 a2 moss") == "! A skin has only slots 1 to 5.\n"
    _ = send("ann", "design mine 2 e5:b2 coral|slate")
    expect send("ann", "show mine 31").starts_with("Against rock 31: 0 edges.")
    expect send("ann", "sketch auto 23").contains("Against rock 23: 0 edges.")
    expect send("ann", "wear mine") == "Planned 2 steps.\n"
    wait(20s)
    _ = send("ann", "save worn\nforget mine\nforget auto")

    line = "design worn {stripy_slots}"
    expect send("ann", "quit")
      == "Paste these in next time:\n{line}\nYou leave with 0 crabs. Goodbye.\n"
    close("ann")
    join("ann")
    expect send("ann", "wardrobe") == "Your wardrobe is empty.\n"
    _ = send("ann", line)
    expect send("ann", "wardrobe") == "{line}\n"
  })
}

test "a rehearsal shows the risk at each tick, and plans nothing until it's confirmed"
    with scenarios {
  with_server(() => {
    join("ann")
    expect send("ann", "do") == "! Try some orders first.\n"
    expect send("ann", "try paint 1 all chalk; go e; paint 2 b2:e5 coral|slate") == """
      tick  step                       rock  edges  alarm from 2, 1  watcher,   alarm
                                                    or 0 rocks away  distance   after
         1  paint 1 all chalk            30     12  safe in the den  -              0
         2  go 31                        31     28  +26  +34  +42    -              0
         3  paint 2 b2:e5 coral|slate    31      0  unnoticed        -              0
      You get through, with an alarm of 0.
      Type do to plan these orders.

      """
    expect send("ann", "plan") == "You have nothing planned.\n"
    expect send("ann", "do") == "Planned 3 steps.\n"
    expect send("ann", "do")
      == "! Things have changed since that rehearsal. Again: try paint 1 all chalk; go e; paint 2 b2:e5 coral|slate\n"
  })
}

test "after any refused try, do has nothing to plan" with scenarios {
  with_server(() => {
    join("ann")
    _ = send("ann", "try go 31")
    line = each(
      "try go w",
      "try",
      "try; go e",
      "try wait 61",
      " TRY {"wait; ".repeat(100)}",
      "{" ".repeat(20_000)}try go e",
    )
    expect send("ann", line).starts_with("! ")
    expect send("ann", "do") == "! Try some orders first.\n"
    expect send("ann", "plan") == "You have nothing planned.\n"
  })
}

test "a try that no lurking makes safe shows its rows, and is then refused" with scenarios {
  with_server(() => {
    join("ann")
    (rows, _) = send("ann", "try go 39").cut_text("Bruno spots you")
    expect rows.lines().size == 2 + 9
    expect send("ann", "try go 31").contains("Type do")
    expect send("ann", "try lurk; go 39")
      == "{rows}! No lurking gets you past step 6, go 36, on rock 36.\n"
    expect send("ann", "do") == "! Try some orders first.\n"
    expect send("ann", "plan") == "You have nothing planned.\n"
    expect send("ann", "lurk 3").starts_with("! ")
  })
}

test "players who lurk at the same time all get home" with scenarios {
  with_server(() => {
    players = ["ann", "bo", "cy"]
    for name in players { join(name) }
    lines = "sketch it 34\ntry wear it; lurk; go 34; wait 5; lurk; go den\ndo"
    replies = simulate(only: [], () => tasks.map(players, name => send(name, lines)))
    expect replies.all(reply => reply.contains("Planned") and reply.count("You lurk for") == 2)

    wait(10m)
    for name in players {
      heard = receive(name)
      expect heard.contains("* go den (plan done)") and not heard.contains("spots you")
    }
  })
}

test "a rehearsal outlasts the refusal of any other line" with scenarios {
  with_server(() => {
    join("ann")
    _ = send("ann", "try go 31")
    expect send("ann", each("go w", "t", "trying", "wait; ".repeat(100))).starts_with("! ")
    expect send("ann", "do")
      == "Planned 1 step.\nIf you then keep still, Mabel spots you 38 ticks from now.\n"
  })
}

// Catches the crab on rock 23, and brings it home.
fn earn_a_crab(name: Str) {
  _ = send(name, "sketch it 23\nwear it; wait 15; go 23; wait 5; go n w w w den")
  wait(400s)
  expect receive(name).contains("You bank 1 crab")
}

test "a purchase that races with its withdrawal happens wholly or not at all" with scenarios {
  with_server(() => {
    join("bo")
    earn_a_crab("bo")
    join("ann")
    _ = send("ann", "design chalky 1 all chalk\nsell chalky 1")
    expect send("bo", "market 31")
      .ends_with("1: chalky from ann for 1 crab, 28 edges against rock 31\n")

    (bought, _) = simulate(
      only: [],
      () => tasks.all(() => send("bo", "buy 1 mine\nbuy 1 again"), () => send("ann", "unsell 1")),
    )

    sales = bought.count("Bought")
    expect sales <= 1
    expect send("bo", "wardrobe").count("1 all chalk, 2 none") == sales
    standings = send("bo", "who")
    expect standings.contains("ann: {sales} banked")
      and standings.contains("bo: {1 - sales} banked")
  })
}

test "a purchase that races with a rise in price costs what was shown, or is refused"
    with scenarios {
  with_server(() => {
    join("bo")
    earn_a_crab("bo")
    join("ann")
    _ = send("ann", "design chalky 1 all chalk\nsell chalky 0")
    expect send("bo", "market").contains("1: chalky from ann for 0 crabs")

    (_, bought) = simulate(
      only: [],
      () => tasks.all(() => send("ann", "price 1 1"), () => send("bo", "buy 1 mine")),
    )

    expect bought.contains("Bought") != bought.contains("! The price has gone up to 1 crab.")
    expect send("bo", "who").contains("bo: 1 banked")
    expect send("bo", "market\nbuy 1 again").contains("Bought")
    expect send("bo", "who").starts_with("ann: 1 banked")
  })
}

test "news of a lower price never follows a market that shows a later, higher one" with scenarios {
  with_server(() => {
    join("bo")
    join("ann")

    // This leaves one announcement in the tick, so the cut is told, and the rise isn't.
    _ = send("ann", "design chalky 1 all chalk\nsell chalky 3\nprice 1 2")
    _ = receive("bo")
    (_, heard) = simulate(
      only: [],
      () => tasks.all(
        () => send("ann", "price 1 0\nprice 1 9"),
        () => send("bo", "market\n".repeat(3)),
      ),
    )

    all = heard + receive("bo")
    expect all.count("now asks") == 1
    expect not (all.cut_text("for 9 crabs").1 else "").contains("now asks 0")
  })
}

test "a seller changes a price as help says, and everyone is told" with scenarios {
  with_server(() => {
    join("bob")
    join("ann")
    expect send("ann", "help").contains("\n  price NUMBER PRICE  ")
    _ = send("ann", "design stripy {stripy}\nsell stripy 9")
    _ = receive("bob")

    told = "* ann now asks 2 crabs for stripy, number 1.\n"
    expect send("ann", "price 1 2") == "Number 1 now costs 2 crabs.\n{told}"
    expect receive("bob") == told
    expect send("bob", "market 31") == "1: stripy from ann for 2 crabs, 0 edges against rock 31\n"
  })
}

test "help and rules teach lurk, with an example that works" with scenarios {
  with_server(() => {
    join("ann")
    expect send("ann", "help").contains("\n  lurk  ")
    (_, rest) = send("ann", "rules").cut_text("as often as you like: ")
    _ = send("ann", "sketch it 34")
    expect send("ann", (rest else panic("no example")).lines()[0]).contains("You lurk for")
  })
}

test "everything that the welcome suggests works" with scenarios {
  with_server(() => {
    (_, suggestions) = send("ann", "ann").cut_text("To get started:  ")
    for line in (suggestions else panic("no suggestions")).trim().split_text("    ") {
      reply = send("ann", line)
      expect not reply.is_empty() and not reply.starts_with("!")
    }
  })
}

// ## The first hunt in README.md

const readme: Str = embed "../README.md"

// It's all that the page has in fenced blocks.
fn first_hunt() -> Text {
  var hunt = ""
  for at, part in readme.split_text("```\n").list() {
    if at % 2 == 1 { hunt.add(part) }
  }

  hunt
}

fn typed_in(hunt: Str) -> List<Text> {
  hunt.lines().filter(line => line.starts_with("> ")).map(line => copy line[2..])
}

test "the first hunt runs as shown" with scenarios {
  with_server(() => {
    hunt = first_hunt()
    var screen = receive("ann")
    for line in typed_in(hunt) { screen.add("> {line}\n{send("ann", line)}") }
    wait(300s)
    screen.add(receive("ann"))
    expect screen.ends_with("* You bank 2 crabs, and now have 2.\n")

    var rest = screen[..]
    for shown in hunt.split_text("…\n") {
      expect rest.contains(shown)
      rest = rest.cut_text(shown).1 else panic("it was just found")
    }
  })
}

test "the first hunt banks two crabs whenever it starts in the first 170 ticks" {
  var play = Play(["ann"])
  play.pass(each(0..=170))
  for line in typed_in(first_hunt())[1..] { _ = play.send("ann", line) }
  play.pass(60)
  expect play.game.octopus("ann").banked == 2
}
