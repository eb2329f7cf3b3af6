// Carries out one line from a player, and words the reply.
import ./drawing { Ink }
import ./game { Game }
import ./names { Name }
import ./places
import ./views

// What a connection remembers between lines.
pub data Session { name: Name, ink: Ink = :plain, has_quit: Bool = false }

pub fn run(edit game: Game, edit session: Session, line: Str) -> Text {
  pose = game.octopus(session.name).pose
  match line.words().list() {
    [] => ""
    ["who"] => views.who(game)
    ["map"] => views.map(game, session.name, session.ink)
    ["look"] => views.look(game, pose.skin, pose.place, session.ink)
    ["look", place] => views.look(game, pose.skin, places.parse(place), session.ink)
    ["color", "on" | "off"] => {
      session.ink = if line.ends_with("on") { :colored } else { :plain }
      drawing.legend(session.ink)
    }
    ["quit"] => {
      session.has_quit = true
      "Goodbye.\n"
    }
    ["hint"] => views.hint(game, pose)
    ["why"] => views.why(game, session.name, session.ink)
    ["plan"] => views.plan(game, session.name)
    ["stop"] => {
      game.stop(session.name)
      "You keep still.\n"
    }
    else => "Planned {game.order(session.name, line).with_noun("step", "steps")}.\n"
  }
}
