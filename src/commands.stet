// Carries out one line from a player, and words the reply.
import ./drawing { Ink }
import ./game { Game }
import ./help
import ./helper
import ./names { Name }
import ./notation
import ./places { Place }
import ./refusal { Refusal }
import ./rehearsal
import ./skin { Skin }
import ./views

// What a connection remembers between lines.
pub data Session { name: Name, ink: Ink = :plain, rehearsed: Text? = none, has_quit: Bool = false }

pub fn run(edit game: Game, edit session: Session, line: Str) -> Text {
  spec me = (old session).name
  claim session.name == me

  // **Only in a tick.** Whatever is typed, no skin, place or alarm changes, and nor does a listing.
  claim game.is_at_rest_since(old game) and game.keeps_offers_of(old game)
  claim game.has_players_of(old game)

  // **No harm to others.** And no crab is made or lost, since they move only as a listing's price.
  claim game.spares_all_but(me, old game)
  claim game.has_savings_of(old game) or any number: Int { game.has_sold(number, me, old game) }

  claim if line == "why" { succeeds and result == views.why(game, me, session.ink) }

  // `do` plans the steps that `try` would show for the orders that it was last given.
  claim if line == "do" and succeeds {
    (old session).rehearsed is some(tried)
      and game.octopus(me).plan == (old game).octopus(me).plan + (old game).steps_for(me, tried)
  }

  name = session.name
  ink = session.ink
  pose = game.octopus(name).pose
  words = line.words().list()
  match words {
    [] => ""
    ["help", ..] => help.commands()
    ["rules"] => help.rules()
    ["who"] => views.who(game)
    ["map"] => views.map(game, name, ink)
    ["look"] => views.look(game, pose.skin, pose.place, ink)
    ["look", place] => views.look(game, pose.skin, places.parse(place), ink)
    ["hint"] => views.hint(game, name)
    ["why"] => views.why(game, name, ink)

    ["wardrobe"] => views.wardrobe(game, name)
    ["show", label] => show(game, session, label, pose.place)
    ["show", label, place] => show(game, session, label, places.parse(place))
    ["save", label] => keep(edit game, name, label, _ => pose.skin)
    ["design", label, _, ..] =>
      keep(edit game, name, label, draft => notation.parse_skin(words[2..].join(" "), draft))
    ["sketch", label, place] => sketch(edit game, session, label, places.parse(place))
    ["forget", label] => {
      game.forget_disguise(name, names.parse(label))
      "Forgot {label}.\n"
    }

    ["market"] => views.market(game, pose.place)
    ["market", place] => views.market(game, places.parse(place))
    ["sell", label, price] =>
      "Listed as number {game.sell(name, names.parse(label), parse_count(price))}.\n"
    ["unsell", number] => {
      game.unsell(name, parse_count(number))
      "Taken off the market.\n"
    }
    ["buy", number, label] => {
      game.buy(name, parse_count(number), names.parse(label))
      "Bought, and kept as {label}.\n"
    }

    ["color", "on" | "off"] => {
      session.ink = if words[1] == "on" { :colored } else { :plain }
      drawing.legend(session.ink)
    }
    ["quit"] => {
      session.has_quit = true
      views.farewell(game, name)
    }

    ["plan"] => views.plan(game, name)
    ["stop"] => {
      game.stop(name)
      "You keep still.\n"
    }
    ["try", _, ..] => rehearse(game, edit session, words[1..].join(" "))
    ["do"] =>
      order(edit game, name, session.rehearsed else fail refusal.because("Try some orders first."))
    else => order(edit game, name, line)
  }
}

fn parse_count(word: Str) -> Size {
  if word.to_int() is some(number) and Size.of(number) is some(count) { return count }
  fail refusal.because("That needs a whole number, from 0 to {Size.largest()}.")
}

fn order(edit game: Game, name: Name, line: Str) -> Text {
  "Planned {game.order(name, line).with_noun("step", "steps")}.\n"
}

// The session keeps the orders and not their steps, since the octopus may have moved by `do`.
fn rehearse(game: Game, edit session: Session, line: Str) -> Text {
  spec me = game.octopus((old session).name)
  claim if succeeds {
    session.rehearsed == line
      and result.starts_with(
        rehearsal.rehearse(me.planned_pose(), game.steps_for(session.name, line), game.reef)
      )
  }

  steps = game.steps_for(session.name, line)
  session.rehearsed = line
  start = game.octopus(session.name).planned_pose()
  "{rehearsal.rehearse(start, steps, game.reef)}Type do to plan these orders.\n"
}

fn show(game: Game, session: Session, label: Str, place: Place) -> Text {
  views.look(game, game.wardrobe(session.name).get(names.parse(label)), place, session.ink)
}

// Replaces a disguise with what `rework` makes of it.
fn keep(edit game: Game, name: Name, word: Str, rework: fn(Skin) -> Skin fails Refusal) -> Text {
  label = names.parse(word)
  disguise = rework(game.wardrobe(name).get_or_bare(label))
  game.keep_disguise(name, label, disguise)
  "Kept {label}, with {disguise.patch_count()} of {skin.max_patches} patches.\n"
}

fn sketch(edit game: Game, session: Session, label: Str, place: Place) -> Text {
  // The disguise that's kept matches that rock no worse than the one that it replaces.
  claim if succeeds and names.parse(label) returns name {
    game.wardrobe(session.name).disguises.get(name) is some(disguise)
      and not helper.is_better(
        (old game).wardrobe(session.name).get_or_bare(name),
        disguise,
        game.reef.rock(place),
      )
  }

  rock = copy game.reef.rock(place)
  kept = keep(edit game, session.name, label, draft => helper.sketch(draft, rock))
  kept + show(game, session, label, place)
}
