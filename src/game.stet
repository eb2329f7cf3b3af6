// The state that all connections share. A change runs on a draft, so if it's refused or it panics,
// the game stays as it was.
part hunts

import shared_state { SharedState, Table, Visitor }
import ./crabs { Nests }
import ./groupers { Watcher }
import ./names { Name }
import ./news
import ./octopus { Octopus, Outcome, Sighting, Step }
import ./orders
import ./places { Place }
import ./reef { Reef }
import ./refusal
import ./skin { Skin }
import ./wardrobe { Wardrobe }

const max_news_size = 16 << 10
const max_announcements = 5  // in one tick
const max_listings_each = 5

pub shared port Shared = SharedState<Game>

pub data Player {
  octopus: Octopus = Octopus(),
  wardrobe: Wardrobe = Wardrobe(),
  watcher: Watcher? = none,
  last_sighting: Sighting? = none,
  news: Text = "",  // the lines that this player has yet to be sent
}

// A copy of a disguise as it was when it was listed. Its number is never used again, so a seller
// can't change the goods or the price under a buyer.
pub data Listing { seller: Name, label: Name, disguise: Skin, price: Size }

pub type Game {
  pub readonly reef: Reef,
  pub readonly nests: Nests,
  pub readonly now: Size = 0,
  pub readonly players: Table<Name, Player> = Table(),
  pub readonly listings: Table<Int, Listing> = Table(),
  listing_count: Size = 0,
  announcements: Size = 0,
}
  // Every listing has a number that was given out, and a seller who is here to be paid.
  claim every number: Int {
    if @listings.get(number) is some(it) { number <= @listing_count and @players.has(it.seller) }
  }

  // A sighting that's kept for `why` still adds up on this reef.
  claim every name: Name {
    if @players.get(name)?.last_sighting is some(it) { it.adds_up(it.pose.glare(@reef)) }
  }

  // **Fixed offers.** A listing can be withdrawn, but its number never stands for anything else.
  claim every pub method { @keeps_offers_of(old self) }

  // **Only in a tick.** Nothing else changes a skin, a place, an alarm or what `why` shows.
  claim every pub method except [tick] { @is_at_rest_since(old self) }

pub spec fn Game.is_at_rest_since(self, before: Game) -> Bool {
  @now == before.now
    and @reef == before.reef
    and identical(@nests, before.nests)
    and every name: Name {
      if before.players.get(name) is some(was) and @players.get(name) is some(it) {
        it.octopus.is_at_rest_since(was.octopus) and it.last_sighting == was.last_sighting
      }
    }
}

pub spec fn Game.keeps_offers_of(self, before: Game) -> Bool {
  @listing_count >= before.listing_count and every number: Int {
    number > before.listing_count
      or @listings.get(number) is none
      or @listings.get(number) == before.listings.get(number)
  }
}

pub fn Game.new(seed: Int) -> Game { Game { reef: Reef(seed), nests: Nests(seed) } }

fn Game.visit_tables(edit self, edit visitor: Visitor) {
  @players.visit(edit visitor)
  @listings.visit(edit visitor)
}

pub fn share(take game: Game) -> SharedState<Game> { shared_state.new(game, Game.visit_tables) }

// Nobody has come or gone, and this holds of each player as they were and as they are.
pub spec fn for_everyone(before: Game, after: Game, holds: fn(Player, Player) -> Bool) -> Bool {
  every name: Name {
    match (before.players.get(name), after.players.get(name)) {
      (some(was), some(it)) => holds(was, it)
      (none, none) => true
      else => false
    }
  }
}

// Every other player keeps their place in the game, their plan, their disguises, their listings and
// all of their crabs.
pub spec fn Game.spares_all_but(self, actor: Name, before: Game) -> Bool {
  (every name: Name {
    name == actor or match (before.players.get(name), @players.get(name)) {
      (some(was), some(it)) => it.octopus.plan == was.octopus.plan
        and it.octopus.banked >= was.octopus.banked
        and identical(it.wardrobe, was.wardrobe)
      (none, none) => true
      else => false
    }
  })
    and every number: Int {
      was = before.listings.get(number)
      it = @listings.get(number)
      it == was or was?.seller == actor or (was is none and it?.seller == actor)
    }
}

// The only crabs that have moved are a listing's price, from this buyer to its seller.
pub spec fn Game.has_sold(self, number: Int, buyer: Name, before: Game) -> Bool {
  before.listings.get(number) is some(sold) and every name: Name {
    earned = if name == sold.seller { sold.price } else { 0 }
    spent = if name == buyer { sold.price } else { 0 }
    @banked_by(name) == before.banked_by(name) + earned - spent
  }
}

pub spec fn Game.banked_by(self, name: Name) -> Int { @players.get(name)?.octopus.banked else 0 }

// ## Coming and going

pub fn Game.join(edit self, name: Name) {
  // A newcomer starts bare in the den, with no crabs.
  claim succeeds == not (old @players).has(name)
  claim if succeeds {
    @players.get(name) is some(it) and it.octopus == Octopus() and it.last_sighting is none
  }

  claim @spares_all_but(name, old self)

  if @players.has(name) { fail refusal.because("That name is taken.") }
  @tell_everyone("{name} slips into the den.")
  @players.put(name, Player {})
}

pub fn Game.leave(edit self, name: Name) {
  claim not @players.has(name) and @spares_all_but(name, old self)

  // A player takes their own listings with them, and nobody else's.
  claim every number: Int {
    was = (old @listings).get(number)
    @listings.get(number) == if was?.seller == name { none } else { was }
  }

  numbers = @stall(name)
  for done, next in numbers {
    invariant every number: Int {
      @listings.get(number)
        == if numbers[..done].has(number) { none } else { (old @listings).get(number) }
    }

    @listings.remove(next)
  }

  @players.remove(name)
  @tell_everyone("{name} drifts away.")
}

// ## Disguises

pub fn Game.wardrobe(self, name: Name) -> read Wardrobe { @players.at(name).wardrobe }

pub fn Game.keep_disguise(edit self, name: Name, label: Name, disguise: Skin) {
  @players.at_to_edit(name).wardrobe.put(label, disguise)
}

pub fn Game.forget_disguise(edit self, name: Name, label: Name) {
  @players.at_to_edit(name).wardrobe.forget(label)
}

// ## The market

// The numbers of a seller's listings.
fn Game.stall(self, seller: Name) -> List<Int> {
  claim every number in result { @listings.get(number)?.seller == seller }
  claim every number: Int {
    @listings.get(number)?.seller != seller or result.has(number)
  }

  claim every j in 0..result.size {
    every i in 0..j { result[i] != result[j] }
  }

  @listings.keys_where((_, listing) => listing.seller == seller)
}

// Returns the listing's number.
pub fn Game.sell(edit self, seller: Name, label: Name, price: Size) -> Int {
  spec offered = (old self).wardrobe(seller).disguises.get(label)
  claim succeeds == (offered is not none and (old self).stall(seller).size < 5)

  // **True listings.** A new number holds the disguise and the price that were offered.
  claim if succeeds {
    offered is some(disguise)
      and not (old @listings).has(result)
      and @listings.get(result) == Listing { seller, label, disguise, price }
  }

  claim every number: Int {
    (succeeds and number == result) or @listings.get(number) == (old @listings).get(number)
  }

  disguise = @wardrobe(seller).get(label)
  if @stall(seller).size >= max_listings_each {
    fail refusal.because("You can list {max_listings_each} disguises at a time. Unsell one first.")
  }

  @listing_count += 1
  @listings.put(@listing_count, Listing { seller, label, disguise, price })
  @tell_everyone("{seller} lists {label} for {news.crab_count(price)}, as number {@listing_count}.")
  @listing_count
}

fn Game.listing(self, number: Int) -> Listing {
  @listings.get(number) else fail refusal.because("Nothing is for sale under that number.")
}

pub fn Game.unsell(edit self, seller: Name, number: Int) {
  // Only its seller can withdraw a listing, and always can.
  claim succeeds == ((old @listings).get(number)?.seller == seller)
  claim every other: Int {
    @listings.get(other)
      == if succeeds and other == number { none } else { (old @listings).get(other) }
  }

  if @listing(number).seller != seller { fail refusal.because("That isn't yours.") }
  @listings.remove(number)
}

// The buyer gets a copy, called `label`, and the listing stays up.
pub fn Game.buy(edit self, buyer: Name, number: Int, label: Name) {
  // **Open for business.** Anyone else can buy it who has the crabs, room for it and a free label.
  spec owned = (old self).wardrobe(buyer).disguises
  claim succeeds
    == ((old @listings).get(number) is some(wanted)
      and wanted.seller != buyer
      and wanted.price <= (old self).octopus(buyer).banked
      and owned.size < 50
      and not owned.has(label))
  claim if fails { identical(self, old self) }
  claim identical(@listings, old @listings)

  // **Fair trades.** The buyer gets what was listed, and the seller gets what the buyer pays.
  claim if succeeds {
    (old @listings).get(number) is some(bought)
      and @wardrobe(buyer).disguises.get(label) == bought.disguise
      and @octopus(buyer).banked == (old self).octopus(buyer).banked - bought.price
      and @octopus(bought.seller).banked == (old self).octopus(bought.seller).banked + bought.price
  }

  // Nobody else is affected.
  claim every other: Name {
    other == buyer
      or (old @listings).get(number)?.seller == other
      or identical(@players.get(other), (old @players).get(other))
  }

  // Nobody loses a disguise by buying another.
  claim if succeeds {
    every kept, disguise in owned { @wardrobe(buyer).disguises.get(kept) == disguise }
  }

  claim if succeeds { @has_sold(number, buyer, old self) }
  claim @spares_all_but(buyer, old self)

  listing = @listing(number)
  if listing.seller == buyer { fail refusal.because("That's your own listing.") }
  var customer = copy @players.at(buyer), seller = copy @players.at(listing.seller)
  if customer.wardrobe.disguises.has(label) {
    fail refusal.because("You already have a disguise called {label}.")
  }

  octopus.pay(edit customer.octopus, edit seller.octopus, listing.price)
  customer.wardrobe.put(label, listing.disguise)

  // A free copy could be taken over and over, so the seller isn't told of those.
  if listing.price > 0 {
    seller.tell("{buyer} buys {listing.label} from you for {news.crab_count(listing.price)}.")
  }

  @players.put(buyer, customer)
  @players.put(listing.seller, seller)
}

// ## Plans and ticks

pub fn Game.octopus(self, name: Name) -> read Octopus { @players.at(name).octopus }

// The steps that a line of orders would add to the player's plan.
pub fn Game.steps_for(self, name: Name, line: Str) -> List<Step> {
  claim before orders.expand(_, start, _, _) { start == @octopus(name).planned_pose() }

  orders.expand(line, @octopus(name).planned_pose(), @reef, @wardrobe(name))
}

// Adds a line of orders to the player's plan, and returns the number of steps that it took.
pub fn Game.order(edit self, name: Name, line: Str) -> Size {
  // The steps go after those already planned, and a line that's refused plans nothing.
  spec earlier = (old self).octopus(name).plan
  claim succeeds
    == ((old self).steps_for(name, line) returns added and earlier.size + added.size <= 60)
  claim @octopus(name).plan
    == if succeeds { earlier + (old self).steps_for(name, line) } else { earlier }

  steps = @steps_for(name, line)
  @players.at_to_edit(name).octopus.extend_plan(steps)
  steps.size
}

pub fn Game.stop(edit self, name: Name) { @players.at_to_edit(name).octopus.stop() }

pub fn Game.tick(edit self) {
  claim @now == old @now + 1 and @reef == old @reef

  // Every octopus gets exactly one tick.
  claim for_everyone(old self, self, (was, it) => it.follows(was, @reef, @now))

  // **One at a time.** No two slots of anyone's skin change in the same tick.
  claim for_everyone(old self, self, (was, it) => {
    it.octopus.pose.skin.is_one_change_from(was.octopus.pose.skin)
  })

  // **Never spotted.** A motionless perfect match is left in peace, whatever the others do.
  claim for_everyone(old self, self, (was, it) => {
    not was.octopus.will_hide(@reef)
      or (it.octopus.pose.place == was.octopus.pose.place
        and it.octopus.alarm <= was.octopus.alarm
        and it.last_sighting == was.last_sighting)
  })

  // **Crabs.** A player keeps their crabs, but for those that they carry if they're spotted, and
  // gains only a nest that they've won. That nest is then empty, at least until the next
  // restocking.
  claim every name: Name {
    if (old @players).get(name) is some(was) {
      @players.get(name) is some(it)
        and it.octopus.banked >= was.octopus.banked
        and it.octopus.carried + it.octopus.banked
          == was.octopus.crabs_kept(@reef, @now) + @catch_of(name, old @nests)
    }
  }

  claim every place: Place {
    @now % 10 == 0
      or @nests.count_at(place) == if @is_hunted(place) { 0 } else { (old @nests).count_at(place) }
  }

  claim every place in (old @nests).rocks { not @is_hunted(place) or @has_winner(place) }

  @now += 1
  @announcements = 0
  @move_everyone()
  spec moved = self
  @hunt_everywhere()
  @nests.restock(@now, @players.size())
  proof catches_change_no_winner(moved, self)
}

fn Game.move_everyone(edit self) {
  claim identical(self, Game { ..old self, players: @players })
  claim for_everyone(old self, self, (was, it) => it.follows(was, @reef, @now))
  claim for_everyone(
    old self,
    self,
    (was, it) => it.octopus.carried + it.octopus.banked == was.octopus.crabs_kept(@reef, @now),
  )

  everyone = @players.keys()
  prove every name: Name { everyone.has(name) == @players.has(name) }
  prove every j in 0..everyone.size {
    every i in 0..j { everyone[i] != everyone[j] }
  }

  for done, next in everyone {
    invariant every name: Name { @players.has(name) == (old @players).has(name) }
    invariant every at in done..everyone.size {
      identical(@players.get(everyone[at]), (old @players).get(everyone[at]))
    }

    invariant every at in 0..done {
      (old @players).get(everyone[at]) is some(was)
        and @players.get(everyone[at]) is some(it)
        and it.follows(was, @reef, @now)
        and it.octopus.carried + it.octopus.banked == was.octopus.crabs_kept(@reef, @now)
    }

    @players.at_to_edit(next).tick(@reef, @now)
  }
}

fn Player.tick(edit self, reef: Reef, now: Size) {
  claim @follows(old self, reef, now)
  claim @octopus.carried + @octopus.banked == (old @octopus).crabs_kept(reef, now)

  outcome = @octopus.tick(reef, now)
  watcher = groupers.watcher(@octopus.pose.place, now)
  if outcome.sighting is some(sighting) { @last_sighting = sighting }
  for line in news.of_tick(@octopus, outcome, @watcher, watcher) { @tell(line) }
  @watcher = watcher
}

// The sighting that a player can ask about is the last one that added to their alarm.
spec fn Player.follows(self, was: Player, reef: Reef, now: Size) -> Bool {
  @octopus.follows(was.octopus, reef, now)
    and @last_sighting == (was.octopus.next_sighting(reef, now) else was.last_sighting)
    and identical(@wardrobe, was.wardrobe)
}

// ## News

// A player who has stopped reading loses the backlog, so that it can't grow without end.
fn Player.tell(edit self, line: Str) {
  if @news.size > max_news_size { @news = "* You fell behind, and missed some news.\n" }
  @news.add("* {line}\n")
}

// Only a few get through in a tick, so that nobody can bury a grouper's warning by rejoining or
// relisting in a loop.
fn Game.tell_everyone(edit self, line: Str) {
  claim identical(self, Game { ..old self, players: @players, announcements: @announcements })
  claim for_everyone(old self, self, (was, it) => identical(it, Player { ..was, news: it.news }))

  if @announcements >= max_announcements { return }
  @announcements += 1
  for name in @players.keys() { @players.at_to_edit(name).tell(line) }
}

pub fn Game.has_news(self, name: Name) -> Bool { not @players.at(name).news.is_empty() }

pub fn Game.take_news(edit self, name: Name) -> Text {
  replace(edit @players.at_to_edit(name).news, "")
}
