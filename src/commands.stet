// Carries out one line from a player, and words the reply.
import ./drawing { Ink }
import ./game { Game }
import ./help
import ./helper
import ./names { Name }
import ./news
import ./notation
import ./orders { Cue }
import ./places { Place }
import ./refusal { Refusal }
import ./rehearsal { Rehearsed }
import ./skin { Skin }
import ./views
import ./wardrobe
import ./warnings

// What a connection remembers between lines.
pub data Session {
  name: Name,
  ink: Ink = :plain,
  rehearsed: Rehearsed? = none,
  has_quit: Bool = false,
}

pub fn run(edit game: Game, edit session: Session, line: Str) -> Text {
  spec me = (old session).name
  claim session.name == me

  // **Only in a tick.** Whatever is typed, no skin, place or alarm changes, and nor do a
  // listing's goods.
  claim game.is_at_rest_since(old game) and game.keeps_offers_of(old game)
  claim game.has_players_of(old game)
  claim game.keeps_plans_of(old game) or line.words().list() is ["stop"]

  // **No harm to others.** And no crab is made or lost, since they move only as a listing's price.
  claim game.spares_all_but(me, old game)
  claim game.has_savings_of(old game) or any number: Int { game.has_sold(number, me, old game) }

  // **No bait and switch.** Only `price` changes a price, and the most that a player can be charged
  // goes up only as they're shown the market.
  claim game.keeps_prices_of(old game) or line.words().list() is ["price", _, _]
  claim game.honors_quotes_of(old game, apart_from: none)
    or (succeeds
      and game.honors_quotes_of(old game, apart_from: me)
      and game.has_fresh_quotes(me)
      and any place: Place { result == views.market(game, place) })

  claim if succeeds and line.words().list() is ["market"] | ["market", _] {
    game.has_fresh_quotes(me)
  }

  claim if line == "why" { succeeds and result == views.why(game, me, session.ink) }

  // **No surprises.** Only `try` changes the rehearsal. It's remembered as it's shown, and a
  // refused `try` leaves none. No other refusal changes the session.
  claim if not rehearsal.is_try(line) {
    session.rehearsed == (old session).rehearsed
  } else if succeeds {
    session.rehearsed is some(it) and it.is_shown_by(result, game, me)
  } else {
    session.rehearsed is none
  }

  claim if fails {
    session == Session { ..old session, rehearsed: session.rehearsed }
  }

  // `do` plans just those steps, with the lurks' lengths chosen afresh, and only where they'll
  // start from the same rock and skin.
  claim if line == "do" and succeeds {
    (old session).rehearsed is some(shown)
      and (old game).octopus(me).planned_pose() == shown.start
      and (old game).schedule(me, shown.cues) returns added
      and game.octopus(me).plan == (old game).octopus(me).plan + added.steps
  }

  // It isn't refused while the rehearsal still holds, the plan has room and some lengths are safe.
  claim if line == "do" and (old session).rehearsed is some(shown) {
    succeeds
      or (old game).octopus(me).planned_pose() != shown.start
      or not ((old game).cues_for(me, shown.orders) returns cues and shown.has_steps_of(cues))
      or not ((old game).schedule(me, shown.cues) returns _)
  }

  // **No silent danger.** A line that plans or stops is answered with any spotting that will
  // follow.
  claim if succeeds and Game.plan called {
    result.ends_with(warnings.after_orders(game.octopus(me), game.reef, game.now))
  }

  claim if succeeds and Game.stop called {
    result.ends_with(warnings.after_stop(game.octopus(me), game.reef, game.now))
  }

  name = session.name
  if rehearsal.is_try(line) {
    return rehearsal.rehearse(game, name, line, edit session.rehearsed)
  }

  ink = session.ink
  pose = game.octopus(name).pose
  words = line.words().list()
  match words {
    [] => ""
    ["help", ..] => help.commands()
    ["rules"] => help.rules()
    ["who"] => views.who(game)
    ["map"] => views.map(game, name, ink)
    ["look"] => views.look(game, pose.skin, pose.place, ink)
    ["look", place] => views.look(game, pose.skin, places.parse(place), ink)
    ["hint"] => views.hint(game, name)
    ["why"] => views.why(game, name, ink)

    ["wardrobe"] => views.wardrobe(game, name)
    ["show", label] => show(game, session, label, pose.place)
    ["show", label, place] => show(game, session, label, places.parse(place))
    ["save", label] => keep(edit game, name, label, _ => pose.skin)
    ["design", label, _, ..] =>
      keep(edit game, name, label, draft => notation.parse_skin(words[2..].join(" "), draft))
    ["sketch", label, place] => sketch(edit game, session, label, places.parse(place))
    ["forget", label] => {
      game.forget_disguise(name, names.parse(label))
      "Forgot {label}.\n"
    }

    ["market"] => browse(edit game, name, pose.place)
    ["market", place] => browse(edit game, name, places.parse(place))
    ["sell", label, price] =>
      "Listed as number {game.sell(name, names.parse(label), parse_count(price))}.\n"
    ["price", number, price] => reprice(edit game, name, parse_count(number), parse_count(price))
    ["unsell", number] => {
      game.unsell(name, parse_count(number))
      "Taken off the market.\n"
    }
    ["buy", number, label] => {
      game.buy(name, parse_count(number), names.parse(label))
      "Bought, and kept as {label}.\n"
    }

    ["color", "on" | "off"] => {
      session.ink = if words[1] == "on" { :colored } else { :plain }
      drawing.legend(session.ink)
    }
    ["quit"] => {
      session.has_quit = true
      views.farewell(game, name)
    }

    ["plan"] => views.plan(game, name)
    ["stop"] => {
      game.stop(name)
      "You keep still.\n" + warnings.after_stop(game.octopus(name), game.reef, game.now)
    }
    ["do"] => order(edit game, name, rehearsal.confirm(game, name, session.rehearsed))
    else => order(edit game, name, game.cues_for(name, line))
  }
}

fn parse_count(word: Str) -> Size {
  if word.to_int() is some(number) and Size.of(number) is some(count) { return count }
  fail refusal.because("That needs a whole number, from 0 to {Size.largest()}.")
}

fn browse(edit game: Game, name: Name, place: Place) -> Text {
  game.refresh_quotes(name)
  views.market(game, place)
}

fn reprice(edit game: Game, name: Name, number: Int, price: Size) -> Text {
  game.reprice(name, number, price)
  "Number {number} now costs {news.crab_count(price)}.\n"
}

fn order(edit game: Game, name: Name, cues: [Cue]) -> Text {
  added = game.plan(name, cues)
  "Planned {added.steps.size.with_noun("step", "steps")}.\n"
    + added.lengths_text()
    + warnings.after_orders(game.octopus(name), game.reef, game.now)
}

fn show(game: Game, session: Session, label: Str, place: Place) -> Text {
  views.look(game, game.wardrobe(session.name).get(names.parse(label)), place, session.ink)
}

// Replaces a disguise with what `rework` makes of it, and says how to get the old one back.
fn keep(edit game: Game, name: Name, word: Str, rework: fn(Skin) -> Skin fails Refusal) -> Text {
  label = names.parse(word)
  disguise = rework(game.wardrobe(name).get_or_bare(label))
  undo = if game.wardrobe(name).disguises.get(label) is some(was) and was != disguise {
    "To undo: {wardrobe.design_line(label, was)}"
  } else {
    ""
  }

  game.keep_disguise(name, label, disguise)
  "Kept {label}, with {disguise.patch_count()} of {skin.max_patches} patches.\n{undo}"
}

fn sketch(edit game: Game, session: Session, label: Str, place: Place) -> Text {
  // The disguise that's kept matches that rock no worse than the one that it replaces.
  claim if succeeds and names.parse(label) returns name {
    game.wardrobe(session.name).disguises.get(name) is some(disguise)
      and not helper.is_better(
        (old game).wardrobe(session.name).get_or_bare(name),
        disguise,
        game.reef.rock(place),
      )
  }

  rock = copy game.reef.rock(place)
  kept = keep(edit game, session.name, label, draft => helper.sketch(draft, rock))
  kept + show(game, session, label, place)
}
