// The replies that only look at the game.
import ./drawing { Ink }
import ./game { Game }
import ./names { Name }
import ./orders
import ./places { Place }

pub fn who(game: Game) -> Text {
  game.players.keys().sorted().map(name => "{name}\n").join("")
}

pub fn map(game: Game, ink: Ink) -> Text {
  var lines = List<Text>()
  for row in 1..=places.rows {
    var names = ""
    for place in row * places.columns..(row + 1) * places.columns {
      ground = if place == places.den { "()" } else { drawing.swatch(game.reef.ground(place), ink) }
      names.add("{place}{ground}   ")
    }

    lines.push(names)
  }

  drawing.page(lines)
}

pub fn look(game: Game, place: Place, ink: Ink) -> Text {
  drawing.page([places.title(place)] + drawing.grid(game.reef.rock(place), ink))
    + drawing.legend(ink)
}

pub fn plan(game: Game, name: Name) -> Text {
  steps = game.octopus(name).plan
  if steps.is_empty() { return "You have nothing planned.\n" }
  "{steps.map(orders.step_text).join("; ")}\n"
}
