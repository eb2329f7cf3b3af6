// The state that all connections share. A change runs on a draft, so if it's refused or it panics,
// the game stays as it was.
part hunts, market, quotes, ticks

import shared_state { SharedState, Table, Visitor }
import ./crabs { Nests }
import ./groupers { Watcher }
import ./lurks { Schedule }
import ./names { Name }
import ./news
import ./octopus { Octopus, Sighting }
import ./orders { Cue }
import ./places { Place }
import ./reef { Reef }
import ./refusal
import ./skin { Skin }
import ./wardrobe { Wardrobe }

const max_news_size = 16 << 10
const max_announcements = 5  // in one tick

pub shared port Shared = SharedState<Game>

pub data Player {
  octopus: Octopus = Octopus(),
  wardrobe: Wardrobe = Wardrobe(),
  watcher: Watcher? = none,
  last_sighting: Sighting? = none,
  quoted_at: Size = 0,  // the game's `price_changes` at this player's last `market`, or arrival
  news: Text = "",      // the lines that this player has yet to be sent
}

pub type Game {
  pub readonly reef: Reef,
  pub readonly nests: Nests,
  pub readonly now: Size = 0,
  pub readonly players: Table<Name, Player> = Table(),
  pub readonly listings: Table<Int, Listing> = Table(),
  listing_count: Size = 0,
  price_changes: Size = 0,
  announcements: Size = 0,
}
  // Every listing has a number that was given out, and a seller who is here to be paid.
  claim every number: Int {
    if @listings.get(number) is some(it) { number <= @listing_count and @players.has(it.seller) }
  }

  // Nobody was quoted in the future, and a listing's old quotes are from before a change of price.
  claim every name: Name {
    if @players.get(name) is some(it) { it.quoted_at <= @price_changes }
  }

  claim every number: Int {
    if @listings.get(number) is some(it) {
      every quoted_at, _ in it.old_quotes { quoted_at < @price_changes }
    }
  }

  // A sighting that's kept for `why` still adds up on this reef.
  claim every name: Name {
    if @players.get(name)?.last_sighting is some(it) { it.adds_up(it.pose.glare(@reef)) }
  }

  // **Fixed offers.** A listing can be repriced or withdrawn, but its number never stands for
  // another seller, name or disguise.
  claim every pub method { @keeps_offers_of(old self) }
  claim every pub method except [reprice] { @keeps_prices_of(old self) }

  // **No bait and switch.** Only a look at the market raises the most that a player can be charged.
  claim every pub method except [refresh_quotes] { @honors_quotes_of(old self, apart_from: none) }

  // **Only in a tick.** Nothing else changes a skin, a place, an alarm or what `why` shows.
  claim every pub method except [tick] { @is_at_rest_since(old self) }

  // **Plans stand.** Only a tick or `stop` takes a step out of anyone's plan.
  claim every pub method except [tick, stop] { @keeps_plans_of(old self) }

  claim every pub method except [join, leave] { @has_players_of(old self) }

pub fn Game.new(seed: Int) -> Game { Game { reef: Reef(seed), nests: Nests(seed) } }

fn Game.visit_tables(edit self, edit visitor: Visitor) {
  @players.visit(edit visitor)
  @listings.visit(edit visitor)
}

pub fn share(take game: Game) -> SharedState<Game> { shared_state.new(game, Game.visit_tables) }

// ## Coming and going

pub fn Game.join(edit self, name: Name) {
  // A newcomer starts bare in the den, with no crabs.
  claim succeeds == not (old @players).has(name)
  claim if succeeds {
    @players.get(name) is some(it)
      and it.octopus == Octopus()
      and it.octopus.pose.place == places.den
      and it.octopus.pose.skin.slots.all(slot => slot is none)
      and it.octopus.carried + it.octopus.banked == 0
      and it.last_sighting is none
  }

  claim if succeeds { @has_fresh_quotes(name) }
  claim @spares_all_but(name, old self)

  if @players.has(name) { fail refusal.because("That name is taken.") }
  @tell_everyone("{name} slips into the den.")
  @players.put(name, Player { quoted_at: @price_changes })
}

pub fn Game.leave(edit self, name: Name) {
  claim not @players.has(name) and @spares_all_but(name, old self)

  // A player takes their own listings with them, and nobody else's.
  claim every number: Int {
    was = (old @listings).get(number)
    @listings.get(number) == if was?.seller == name { none } else { was }
  }

  numbers = @stall(name)
  for done, next in numbers {
    invariant every number: Int {
      @listings.get(number)
        == if numbers[..done].has(number) { none } else { (old @listings).get(number) }
    }

    @listings.remove(next)
  }

  @players.remove(name)
  @tell_everyone("{name} drifts away.")
}

// ## Disguises

pub fn Game.wardrobe(self, name: Name) -> read Wardrobe { @players.at(name).wardrobe }

pub fn Game.keep_disguise(edit self, name: Name, label: Name, disguise: Skin) {
  claim @spares_all_but(name, old self) and @has_savings_of(old self)

  @players.at_to_edit(name).wardrobe.put(label, disguise)
}

pub fn Game.forget_disguise(edit self, name: Name, label: Name) {
  claim @spares_all_but(name, old self) and @has_savings_of(old self)

  @players.at_to_edit(name).wardrobe.forget(label)
}

// ## Plans

pub fn Game.octopus(self, name: Name) -> read Octopus { @players.at(name).octopus }

// What a line of orders asks for, if it comes after the player's plan.
pub fn Game.cues_for(self, name: Name, line: Str) -> List<Cue> {
  claim before orders.expand(_, start, _, _) { start == @octopus(name).planned_pose() }

  orders.expand(line, @octopus(name).planned_pose(), @reef, @wardrobe(name))
}

// The steps that these cues would add to the player's plan now.
pub fn Game.schedule(self, name: Name, cues: [Cue]) -> Schedule {
  lurks.schedule(@octopus(name), cues, @reef, @now)
}

pub fn Game.plan(edit self, name: Name, cues: [Cue]) -> Schedule {
  // The steps go after those already planned, and a line that's refused plans nothing.
  spec earlier = (old self).octopus(name).plan
  claim succeeds == ((old self).schedule(name, cues) returns _)
  claim if succeeds { result == (old self).schedule(name, cues) }
  claim @octopus(name).plan == if succeeds { earlier + result.steps } else { earlier }
  claim @spares_all_but(name, old self) and @has_savings_of(old self)

  added = @schedule(name, cues)
  @players.at_to_edit(name).octopus.extend_plan(added.steps)
  added
}

pub fn Game.stop(edit self, name: Name) {
  claim @spares_all_but(name, old self) and @has_savings_of(old self)

  @players.at_to_edit(name).octopus.stop()
}

// ## News

// A player who has stopped reading loses the backlog, so that it can't grow without end.
fn Player.tell(edit self, line: Str) {
  if @news.size > max_news_size { @news = "* You fell behind, and missed some news.\n" }
  @news.add("* {line}\n")
}

// Only a few get through in a tick, so that nobody can bury a grouper's warning by rejoining,
// relisting or repricing in a loop.
fn Game.tell_everyone(edit self, line: Str) {
  claim identical(self, Game { ..old self, players: @players, announcements: @announcements })
  claim @players_differ_only_in_news_from(old self)

  if @announcements >= max_announcements { return }
  @announcements += 1
  for name in @players.keys() { @players.at_to_edit(name).tell(line) }
}

pub fn Game.has_news(self, name: Name) -> Bool { not @players.at(name).news.is_empty() }

pub fn Game.take_news(edit self, name: Name) -> Text {
  claim identical(self, Game { ..old self, players: @players })
  claim @players_differ_only_in_news_from(old self)

  replace(edit @players.at_to_edit(name).news, "")
}

// ## Terms for claims

pub spec fn Game.has_players_of(self, before: Game) -> Bool {
  opaque

  every name: Name { @players.has(name) == before.players.has(name) }
}

pub spec fn Game.keeps_plans_of(self, before: Game) -> Bool {
  opaque

  every name: Name {
    if before.players.get(name) is some(was) and @players.get(name) is some(it) {
      was.octopus.plan.is_prefix_of(it.octopus.plan)
    }
  }
}

// Nobody has come or gone, and this holds of each player as they were and as they are.
pub spec fn for_everyone(before: Game, after: Game, holds: fn(Player, Player) -> Bool) -> Bool {
  every name: Name {
    match (before.players.get(name), after.players.get(name)) {
      (some(was), some(it)) => holds(was, it)
      (none, none) => true
      else => false
    }
  }
}

spec fn Game.players_differ_only_in_news_from(self, before: Game) -> Bool {
  for_everyone(before, self, (was, it) => identical(it, Player { ..was, news: it.news }))
}

// Every other player keeps their place in the game, their plan, their disguises, their listings and
// all of their crabs.
pub spec fn Game.spares_all_but(self, actor: Name, before: Game) -> Bool {
  opaque

  (every name: Name {
    name == actor or match (before.players.get(name), @players.get(name)) {
      (some(was), some(it)) => it.octopus.plan == was.octopus.plan
        and it.octopus.banked >= was.octopus.banked
        and identical(it.wardrobe, was.wardrobe)
      (none, none) => true
      else => false
    }
  })
    and every number: Int {
      was = before.listings.get(number)
      it = @listings.get(number)
      it == was or was?.seller == actor or (was is none and it?.seller == actor)
    }
}

pub spec fn Game.is_at_rest_since(self, before: Game) -> Bool {
  opaque

  @now == before.now
    and @reef == before.reef
    and identical(@nests, before.nests)
    and every name: Name {
      if before.players.get(name) is some(was) and @players.get(name) is some(it) {
        it.octopus.is_at_rest_since(was.octopus) and it.last_sighting == was.last_sighting
      }
    }
}
