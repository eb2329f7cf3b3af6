// Compares the market with a plain one, through the lines that players type and read.
import ./commands { Session }
import ./notation
import ./octopus { Pose }

type Trader = ann | bo | cy
type Label = a | b
type Price = Int where 0 <= it <= 12
type Number = Int where 0 <= it <= 4

type Deal = design(Label, Skin) | sell(Label, Price) | unsell(Number) | buy(Number, Label) | rejoin

data Offer { number: Int, seller: Trader, label: Label, disguise: Skin, price: Int }

type PlainMarket {
  crabs: [Int; 3] = [15, 15, 15],
  disguises: Map<(Trader, Label), Skin> = Map(),
  offers: List<Offer> = [],
  last_number: Int = 0,
}

// Returns false if the deal is refused.
fn PlainMarket.apply(edit self, who: Trader, deal: Deal) -> Bool {
  match deal {
    :design(label, disguise) => @disguises[(who, label)] = disguise
    :sell(label, price) => {
      disguise = @disguises.get((who, label)) else return false
      if @offers.count(it => it.seller == who) == 5 { return false }
      @last_number += 1
      @offers.push(Offer { number: @last_number, seller: who, label, disguise, price })
    }
    :unsell(number) => {
      at = @offers.find_where(it => it.number == number and it.seller == who) else return false
      _ = @offers.remove(at)
    }
    :buy(number, label) => {
      offer = @offers.first_where(it => it.number == number and it.seller != who) else return false
      if @disguises.has((who, label)) or @crabs[Int(who)] < offer.price { return false }
      @disguises[(who, label)] = offer.disguise
      @crabs[Int(who)] -= offer.price
      @crabs[Int(offer.seller)] += offer.price
    }
    :rejoin => {
      @crabs[Int(who)] = 0
      @disguises.retain((key, _) => key.0 != who)
      @offers.retain(it => it.seller != who)
    }
  }

  true
}

fn PlainMarket.page(self, place: Place, reef: Reef) -> Text {
  if @offers.is_empty() { return "Nothing is for sale.\n" }
  rated = @offers.map(it => (Pose { place, skin: it.disguise }.glare(reef), it))
  lines = rated.sorted_by(((edges, _)) => edges).map(((edges, it)) => {
    offer = "{it.label.name} from {it.seller.name} for {it.price.with_noun("crab", "crabs")}"
    "{it.number}: {offer}, {edges.with_noun("edge", "edges")} against rock {place}\n"
  })

  lines.join("")
}

fn PlainMarket.wardrobe(self, who: Trader) -> Text {
  lines = Label.all.filter_map(label => {
    "design {label.name} {notation.skin_text(try @disguises.get((who, label)))}\n"
  })

  if lines.is_empty() { "Your wardrobe is empty.\n" } else { lines.join("") }
}

// Returns none if the line is refused.
fn Game.reply(edit self, who: Trader, line: Str) -> Text? {
  var session = Session { name: who.name }
  commands.run(edit self, edit session, line) catch _ { none }
}

fn Game.apply(edit self, who: Trader, deal: Deal) -> Bool {
  line = match deal {
    :design(label, disguise) => "design {label.name} {notation.skin_text(disguise)}"
    :sell(label, price) => "sell {label.name} {price}"
    :unsell(number) => "unsell {number}"
    :buy(number, label) => "buy {number} {label.name}"
    :rejoin => {
      @leave(who.name)
      @join(who.name) catch _ { return false }
      return true
    }
  }

  @reply(who, line) is not none
}

test "the market agrees with a plain one" (stock: [Skin; 3], deals: List<(Trader, Deal)>) {
  var game = Game(1), plain = PlainMarket {}
  for who in Trader.all {
    game.join(who.name)
    game.players.at_to_edit(who.name).octopus.carry(15)
  }

  game.tick()

  // Everyone begins with a listing, so that most purchases have something to find.
  var opening = List<(Trader, Deal)>()
  for at, who in Trader.all {
    opening.append([(who, :design(:a, stock[at])), (who, :sell(:a, 5 * at))])
  }

  for (who, deal) in opening + deals {
    expect game.apply(who, deal) == plain.apply(who, deal)
    expect game.reply(who, "market 47") == plain.page(47, game.reef)
    for each in Trader.all {
      expect game.reply(each, "wardrobe") == plain.wardrobe(each)
      expect game.octopus(each.name).banked == plain.crabs[Int(each)]
    }
  }
}

test "away from the den, the market rates on that rock, and carried crabs can't be spent" {
  var game = Game(1)
  for name in ["ann", "bo"] { game.join(name) }
  _ = game.reply(:ann, "design a 1 all chalk")
  _ = game.reply(:ann, "sell a 1")
  _ = game.reply(:bo, "go 31")
  game.tick()
  game.players.at_to_edit("bo").octopus.carry(2)

  expect game.reply(:bo, "market") == "1: a from ann for 1 crab, 28 edges against rock 31\n"
  expect game.reply(:bo, "buy 1 a") is none
  expect game.reply(:bo, "who")
    == "ann: 0 banked, 0 carried, at the den\nbo: 0 banked, 2 carried, at rock 31\n"
}
