// Fills the built server to all of its limits at once, on real sockets. This runs in an empty
// folder, with the program's path in PROGRAM and a free port in PORT.
import exec
import net
import settings

const players = 200

// Reads until `wanted` has arrived, and returns all that did.
fn hear(client: net.Conn, wanted: Str) -> Text {
  var heard = List<u8>()
  while not heard.contains(wanted) {
    heard.extend(client.next() else panic("the connection ended before the reply"))
  }

  heard.utf8_lossy()
}

fn ask(client: net.Conn, line: Str, wanted: Str) -> Text {
  client.add("{line}\n".bytes)
  hear(client, wanted)
}

fn main() {
  program = Env.get("PROGRAM") else panic("PROGRAM isn't set")
  port = settings.port("PORT") else panic("PORT isn't set")
  command = exec.any_program(program, ["--listen", "127.0.0.1:{port}", "--tick", "20ms"])
  :started(server) = exec.start(command, exec.Start { output: :pipe, error: :inherit })
    else panic("the server didn't start")
  if Exec.stream(server, :output)?.next() is none { panic("the server didn't start") }

  var clients = List<net.Conn>()
  for _ in 0..players { clients.push(net.connect("127.0.0.1", port)) }
  for i, client in clients { _ = ask(client, "player-{i}", "Welcome") }
  _ = ask(net.connect("127.0.0.1", port), "late", "The reef is full")

  // Everyone fills their wardrobe and their stall.
  patches = "1 all moss, 2 a1:c3 sand-plum, 3 b2 chalk, 4 h1:h6 coral, 5 d4:e5 slate|moss"
  stock = List.filled_by(50, i => "design d{i} {patches}\n").join("") + "sell d0 0\n".repeat(5)
  for client in clients { _ = ask(client, "{stock}plan", "nothing planned") }
  market = ask(clients[0], "market 59\nplan", "nothing planned")
  if market.count("against rock 59") != 5 * players { panic("some listings are missing") }

  // Everyone looks at the market and raises all of their prices, so no two share their quotes.
  for i, client in clients {
    rises = List.filled_by(5, at => "price {5 * i + at + 1} {Size.largest()}\n").join("")
    heard = ask(client, "market\n{rises}plan", "nothing planned")
    if heard.count("now costs") != 5 { panic("a price wasn't changed") }
  }

  dearer = ask(clients[0], "market 59\nplan", "nothing planned")
  if dearer.count("{Size.largest().with_commas()} crabs, ") != 5 * players {
    panic("some new prices are missing")
  }

  // Everyone at once fills a line with lurks: one that's hopeless, and one that's always safe.
  hopeless = "try {"lurk;".repeat(97)}wait 20;go 39;wait 9"
  homely = "{"lurk;".repeat(45)}{"wait;lurk;".repeat(28)}"
  for client in clients { client.add("{hopeless}\n{homely}\nstop\n".bytes) }
  for client in clients {
    heard = hear(client, "You keep still")
    if not heard.contains("! No lurking") { panic("a hopeless line wasn't refused") }
    if not heard.contains("Planned 28 steps") { panic("a safe line wasn't planned") }
  }

  // Everyone at once sends the line that takes the most work, the longest plan, and a dash across.
  heaviest = "try go 59;blend;go 10;blend;go 47;{"blend;".repeat(79)}"
  for client in clients { client.add("{heaviest}\nwait 60\n".bytes) }
  for client in clients { _ = hear(client, "plan done") }
  for client in clients { client.add("go 35; wait 50\n".bytes) }
  for client in clients { _ = hear(client, "spots you!") }
  for client in clients { _ = ask(client, "why", "spotted you from") }

  // A few players hide on a watched rock and keep looking ahead, while another times 50 ticks.
  busy = clients[1..6]
  for client in busy {
    _ = ask(client, "sketch d0 31\nwear d0; lurk; go 31", "plan done")
  }

  started = Clock.monotonic()
  for client in busy {
    client.add("{"stop\nwait 0\ntry wait\n".repeat(1000)}plan\n".bytes)
  }

  _ = ask(clients[0], "wait 50", "plan done")
  if Clock.monotonic() - started > 5s { panic("the ticks were held up") }
  for client in busy {
    if hear(client, "nothing planned").contains("spots you") { panic("a perfect match was warned") }
  }

  // A player ends their input partway through a line, and gets back all of a full wardrobe.
  clients[6].add("forget d0".bytes)
  Net.shutdown(clients[6])
  if hear(clients[6], "Goodbye.").count(patches) != 50 { panic("some disguises were lost") }

  if exec.stop(server, :term, 10s) is not :exited(0) { panic("the server didn't stop cleanly") }
  _ = hear(clients[0], "design d49 {patches}")
}
