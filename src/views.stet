// The replies that only look at the game.
import ./comparison
import ./drawing { Ink }
import ./game { Game }
import ./groupers { Grouper }
import ./helper
import ./names { Name }
import ./news
import ./octopus { Pose, Sighting }
import ./orders
import ./places { Place }
import ./sight
import ./skin { Skin }

// Lists the players, richest first.
pub fn who(game: Game) -> Text {
  ranked = game.players.keys().sorted_by(name => (-game.octopus(name).banked, name[..]))
  drawing.page(ranked.map(name => {
    it = game.octopus(name)
    "{name}: {it.banked} banked, {it.carried} carried, at {places.title(it.pose.place)}"
  }))
}

// Each rock takes two lines: its number and main color, and then who is there.
pub fn map(game: Game, name: Name, ink: Ink) -> Text {
  me = game.octopus(name)
  var lines = List<Text>()
  for row in 1..=places.rows {
    var rocks = "", visitors = ""
    for place in row * places.columns..(row + 1) * places.columns {
      ground = if place == places.den { "()" } else { drawing.swatch(game.reef.ground(place), ink) }
      rocks.add("{place}{ground}   ")
      visitors.add(markers(game, name, place).pad_end(7))
    }

    lines.append([rocks, visitors])
  }

  lines.push("@ you  & other octopuses  G grouper  c crab")
  lines.push(Grouper.all.map(grouper => heading(grouper, game.now)).join(", "))
  lines.push(
    "You're at {places.title(me.pose.place)}, with {edge_count(me.pose.glare(game.reef))} showing. Alarm {me.alarm}."
  )
  drawing.page(lines)
}

fn markers(game: Game, name: Name, place: Place) -> Text {
  var text = ""
  if game.octopus(name).pose.place == place { text.add("@") }
  if game.players.any((other, player) => other != name and player.octopus.pose.place == place) {
    text.add("&")
  }

  if Grouper.all.any(grouper => grouper.place(game.now) == place) { text.add("G") }
  text + "c".repeat(game.nests.count_at(place))
}

fn heading(grouper: Grouper, now: Size) -> Text {
  "{grouper.title} {grouper.place(now)}>{grouper.next_place(now)}"
}

// Shows how a skin would look on a rock.
pub fn look(game: Game, worn: Skin, place: Place, ink: Ink) -> Text {
  rock = game.reef.rock(place)
  glare = sight.glare(worn.picture(), rock)
  "Against {places.title(place)}: {edge_count(glare)}.\n{comparison.draw(worn, rock, ink)}"
}

fn edge_count(glare: Int) -> Text { glare.with_noun("edge", "edges") }

// A new order comes after the plan, so that's the moment that a hint has to suit.
pub fn hint(game: Game, name: Name) -> Text {
  spec planned = game.octopus(name).pose.after_all(game.octopus(name).plan)
  claim before helper.suggest(worn, rock) {
    worn == planned.skin and rock == game.reef.rock(planned.place)
  }

  me = game.octopus(name)
  "{if me.plan.is_empty() { "" } else { "After your plan: " }}{advice(game, me.planned_pose())}"
}

fn advice(game: Game, pose: Pose) -> Text {
  glare = pose.glare(game.reef)
  if glare == 0 { return "You match {places.title(pose.place)} perfectly.\n" }
  change = helper.suggest(pose.skin, game.reef.rock(pose.place))
    else return "The helper can't improve on {edge_count(glare)}. Perhaps you can.\n"

  after = pose.after(:paint(change)).glare(game.reef)
  "{orders.step_text(:paint(change))} would take you from {edge_count(glare)} to {after}.\n"
}

pub fn plan(game: Game, name: Name) -> Text {
  steps = game.octopus(name).plan
  if steps.is_empty() { return "You have nothing planned.\n" }
  "{steps.map(orders.step_text).join("; ")}\n"
}

// Shows the player as they were when they last caught a grouper's eye.
pub fn why(game: Game, name: Name, ink: Ink) -> Text {
  // **Explanations.** It's about the skin and the rock of that sighting, and not today's, and it
  // gives as many edges as were counted toward the alarm.
  claim if game.players.get(name)?.last_sighting is some(seen) {
    rock = game.reef.rock(seen.pose.place)
    edges = sight.flawed_edges(seen.pose.skin.picture(), rock).size
    seen.adds_up(edges)
      and result.starts_with(sighting_summary(seen, edges))
      and result.ends_with(
        comparison.draw(seen.pose.skin, rock, ink) + comparison.list_edges(seen.pose.skin, rock)
      )
  }

  sighting = game.players.at(name).last_sighting else return "No grouper has noticed you yet.\n"
  pose = sighting.pose
  sighting_summary(sighting, pose.glare(game.reef))
    + look(game, pose.skin, pose.place, ink)
    + comparison.list_edges(pose.skin, game.reef.rock(pose.place))
}

fn sighting_summary(sighting: Sighting, glare: Size) -> Text {
  movement = if sighting.has_moved { " + {groupers.movement_glare} for swimming" } else { "" }
  overlooked = groupers.tolerance(sighting.watcher.distance)
  verb = if sighting.is_spotted { "spotted" } else { "noticed" }
  "{sighting.watcher.grouper.title} {verb} you from {news.range(sighting.watcher)}: "
    + "{edge_count(glare)}{movement} - {overlooked} overlooked = {sighting.suspicion} alarm.\n"
}

pub fn wardrobe(game: Game, name: Name) -> Text {
  designs = game.wardrobe(name).design_lines()
  if designs.is_empty() { "Your wardrobe is empty.\n" } else { designs }
}

pub fn farewell(game: Game, name: Name) -> Text {
  designs = game.wardrobe(name).design_lines()
  keepsake = if designs.is_empty() { "" } else { "Paste these in next time:\n{designs}" }
  "{keepsake}You leave with {news.crab_count(game.octopus(name).banked)}. Goodbye.\n"
}

// Rates each listing on a rock, best first, without giving away its patches.
pub fn market(game: Game, place: Place) -> Text {
  if game.listings.is_empty() { return "Nothing is for sale.\n" }
  rated = game.listings.keys().map(number => {
    (Pose { place, skin: game.listings.at(number).disguise }.glare(game.reef), number)
  })

  drawing.page(rated.sorted().map(((glare, number)) => {
    it = game.listings.at(number)
    "{number}: {it.label} from {it.seller} for {news.crab_count(it.price)}, {edge_count(glare)} against {places.title(place)}"
  }))
}
