// The replies that only look at the game.
import ./game { Game }

pub fn who(game: Game) -> Text {
  game.players.keys().sorted().map(name => "{name}\n").join("")
}
