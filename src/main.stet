// A Few Patches of Skin: a server for a camouflage game, which is played one line at a time.
import cli
import net
import system
import tasks
import server/listener
import ./game { Shared }
import ./talk

type Tick = Duration where it >= 1ms, "has to be at least 1ms"

data Options is cli.Cli {
  listen: net.Address,  // where players connect
  seed: Int = 1,        // which reef to grow
  tick: Tick = 2s,      // how long a tick lasts
}

// Only the clock brings on a tick, and nothing that a connection does, even as it ends.
claim never uses game.Game.tick except [talk.keep_time]

// The exit code is 2 for a bad option, and 1 for any other failure.
fn main() {
  system.private_file_modes()
  options = cli.read<Options>("reef")
  with Shared = game.share(game.Game(options.seed)) {
    has_listened = listener.serve(
      options.listen.host,
      options.listen.port,
      talk.options,
      port => Console.line("listening on {options.listen.line_with_port(port)}"),
      connection => talk.handle_connection(edit connection),
      talk.send_goodbye,
      background: () => talk.keep_time(options.tick),
    )
    if not has_listened { tasks.quit(1) }
  }
}
