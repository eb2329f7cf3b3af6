// Handles one connection: it asks for a name, and then passes lines in, and replies and news out.
import net
import shared_state
import tasks
import server/listener
import ./commands { Session }
import ./game { Shared }
import ./help
import ./names { Name }
import ./refusal { Refusal }
import ./rehearsal
import ./views

const max_players = 200
const max_line_size = 512
const time_to_give_name = 1m  // in all, however many tries it takes
const too_long = "! That line is too long.\n"
const news_added = tasks.Notify.new()

pub const options: listener.Options = listener.Options {
  max_connections: max_players,
  files_per_connection: 0,
  memory_per_connection: 128 << 10,
  shutdown_timeout: 4s,
  limits: tasks.Limits { cpu: :per_slice(10s), memory: 16 << 20 },
}

// Runs the game's ticks until the server stops.
pub fn keep_time(tick: Duration) {
  while tasks.sleep(tick) is :woke {
    shared_state.change(Shared, (game, tx) => {
      game.tick()
      tx.wake_all(news_added)
    })
  }
}

// However a connection ends, its Seat is dropped, which takes the player off the reef.
unique type Seat { name: Name } cleanup leave(name)

fn leave(name: Name) {
  shared_state.change(Shared, (game, tx) => {
    game.leave(name)
    tx.wake_all(news_added)
  })
}

pub fn handle_connection(edit connection: listener.Connection) {
  // A connection can't bring on a tick or a new game, and leaves only by giving up its seat.
  claim never uses game.Game.tick
  claim never uses game.Game.new
  claim never uses game.Game.leave except [leave]

  connection.send("A Few Patches of Skin\n")
  seat = tasks.limit_waits(time_to_give_name, () => take_seat(edit connection)) catch :idle {
    return connection.send("! You took too long to give a name.\n")
  }

  connection.send(help.welcome(seat.name))
  connection.idle_timeout = 1h

  play(edit connection, seat) catch reason {
    // Nothing is saved, so a player who may still be reading gets their wardrobe to take along.
    // `:closed` only means that their input has ended.
    if reason is :idle | :draining | :closed {
      connection.send(shared_state.read(Shared, game => views.farewell(game, seat.name)))
      connection.flush()
      connection.mark_idle()
    }

    fail reason
  }
}

fn play(edit connection: listener.Connection, seat: Seat) {
  var session = Session { name: seat.name }
  while not session.has_quit {
    connection.send(shared_state.change(Shared, (game, _) => game.take_news(seat.name)))
    connection.mark_idle()
    line = next_line(edit connection, edit session) else continue
    connection.send(answer(edit session, tidy(line)))
  }
}

// Returns none if there's news to send first, or if the line was refused.
fn next_line(edit connection: listener.Connection, edit session: Session) -> List<u8>? {
  connection.read_line_or(
    max_line_size,
    news_added,
    () => shared_state.read(Shared, game => game.has_news(session.name)),
  ) catch :too_long {
    // This line never reaches `commands.run`, but it's still a refused `try` if it began as one.
    if rehearsal.may_be_try(tidy(connection.buffered())) { session.rehearsed = none }
    skip_long_line(edit connection)
    connection.send(too_long)
    none
  }
}

// If the connection's own skip_line is interrupted, nothing more can be sent, not even a farewell.
fn skip_long_line(edit connection: listener.Connection) {
  loop {
    connection.skip(max_line_size)
    _ = connection.read_line(max_line_size) catch :too_long { continue }
    return
  }
}

fn take_seat(edit connection: listener.Connection) -> Seat {
  loop {
    connection.send("What is your name?\n")
    connection.mark_idle()
    line = connection.read_line(max_line_size)
    return join(tidy(line)) catch refusal {
      connection.send(refusal.reply())
      continue
    }
  }
}

fn join(word: Str) -> Seat {
  name = names.parse(word)
  shared_state.change(Shared, (game, tx) => {
    game.join(name)
    tx.wake_all(news_added)
  })

  Seat { name }
}

fn tidy(line: [u8]) -> Text { line.utf8_lossy().trim().lower_ascii() }

// A refusal drops the draft of the game, but not of the session, where a `try` clears the
// rehearsal.
data Refused { refusal: Refusal, session: Session }

fn answer(edit session: Session, line: Str) -> Text {
  (reply, next) = shared_state.change(Shared, (game, tx) => {
    // News that came in with the line goes first, or an old price could follow the market's own.
    earlier = if game.has_news(session.name) { game.take_news(session.name) } else { "" }
    var draft = copy session
    text = commands.run(edit game, edit draft, line) catch refusal {
      fail Refused { refusal, session: draft }
    }

    tx.wake_all(news_added)
    (earlier + text, draft)
  }) catch refused {
    session = refused.session
    return refused.refusal.reply()
  }

  session = next
  reply
}

// The listener calls this whenever a connection ends, unless handle_connection returned normally.
pub fn send_goodbye(socket: net.Conn, reason: listener.EndReason) {
  match reason {
    :full => _ = Net.write(socket, "! The reef is full. Try again later.\n")
    :draining => _ = Net.write(socket, "! The reef is closing.\n")
    :idle => _ = Net.write(socket, "! You were silent for too long.\n")
    :too_long => _ = Net.write(socket, too_long)
    :stopped(_) | :closed | :aborted => {}
  }
}
