// Tries the built server on real sockets. This runs in an empty folder, with the program's path in
// PROGRAM and a free port in PORT.
import exec
import net
import settings

// Sends a line, and reads until `wanted` has arrived.
fn ask(client: net.Conn, line: Str, wanted: Str) {
  client.add("{line}\n".bytes)
  var heard = List<u8>()
  while not heard.contains(wanted) {
    heard.extend(client.next() else panic("the connection ended before the reply"))
  }
}

fn main() {
  program = Env.get("PROGRAM") else panic("PROGRAM isn't set")
  port = settings.port("PORT") else panic("PORT isn't set")
  command = exec.any_program(program, ["--listen", "127.0.0.1:{port}"])
  :started(server) = exec.start(command, exec.Start { output: :pipe, error: :inherit })
    else panic("the server didn't start")
  if Exec.stream(server, :output)?.next() is none { panic("the server didn't start") }

  var clients = List<net.Conn>()
  for _ in 0..200 { clients.push(net.connect("127.0.0.1", port)) }
  for i, client in clients { ask(client, "player-{i}", "Welcome") }
  ask(net.connect("127.0.0.1", port), "late", "The reef is full")

  if exec.stop(server, :term, 10s) is not :exited(0) { panic("the server didn't stop cleanly") }
}
