// Carries out one line from a player, and words the reply.
import ./game { Game }
import ./names { Name }
import ./refusal
import ./views

// What a connection remembers between lines.
pub data Session { name: Name, has_quit: Bool = false }

pub fn run(edit game: Game, edit session: Session, line: Str) -> Text {
  match line.words().list() {
    [] => ""
    ["who"] => views.who(game)
    ["quit"] => {
      session.has_quit = true
      "Goodbye.\n"
    }
    else => fail refusal.because("That isn't a command.")
  }
}
