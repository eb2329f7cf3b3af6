// The replies that only look at the game.
import ./comparison
import ./drawing { Ink }
import ./game { Game }
import ./names { Name }
import ./orders
import ./places { Place }
import ./sight
import ./skin { Skin }

pub fn who(game: Game) -> Text {
  game.players.keys().sorted().map(name => "{name}\n").join("")
}

pub fn map(game: Game, ink: Ink) -> Text {
  var lines = List<Text>()
  for row in 1..=places.rows {
    var names = ""
    for place in row * places.columns..(row + 1) * places.columns {
      ground = if place == places.den { "()" } else { drawing.swatch(game.reef.ground(place), ink) }
      names.add("{place}{ground}   ")
    }

    lines.push(names)
  }

  drawing.page(lines)
}

// Shows how a skin would look on a rock.
pub fn look(game: Game, worn: Skin, place: Place, ink: Ink) -> Text {
  rock = game.reef.rock(place)
  glare = sight.glare(worn.picture(), rock)
  "On {places.title(place)}: {edge_count(glare)}.\n{comparison.draw(worn, rock, ink)}"
}

fn edge_count(glare: Int) -> Text { glare.with_noun("edge", "edges") }

pub fn plan(game: Game, name: Name) -> Text {
  steps = game.octopus(name).plan
  if steps.is_empty() { return "You have nothing planned.\n" }
  "{steps.map(orders.step_text).join("; ")}\n"
}
