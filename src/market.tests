import ./helpers { Play, stripy, stripy_slots }
import ./notation
import ./octopus { Pose }
import ./refusal { Refusal }

// ## Selling and buying

const mossy: Skin = notation.parse_skin("1 all moss")

// Ann has listed her disguise for two crabs, as number 1, and Bo has three crabs.
fn market_day() -> Game {
  var game = Play(["ann", "bo"]).game
  game.players.at_to_edit("bo").octopus.carry(3)
  game.tick()
  game.keep_disguise("ann", "mossy", mossy)
  expect game.sell("ann", "mossy", 2) == 1
  game
}

test "a buyer gets the disguise as it was listed, for as long as the crabs last" {
  var game = market_day()
  game.keep_disguise("ann", "mossy", Skin {})
  game.buy("bo", 1, "mine")
  expect game.wardrobe("bo").get("mine") == mossy
  expect game.octopus("ann").banked == 2 and game.octopus("bo").banked == 1
  expect game.buy("bo", 1, "again") fails Refusal {
    reason: "You haven't banked enough crabs.",
    preface: "",
  }
}

test "a seller can't swap a dearer listing in under the same number" {
  var game = market_day()
  game.unsell("ann", 1)
  expect game.sell("ann", "mossy", 3) == 2
  expect game.buy("bo", 1, "mine") fails Refusal { .. }
}

test "a buyer whose wardrobe is full pays nothing" {
  var game = market_day()
  for i in 0..50 { game.keep_disguise("bo", "d{i}", Skin {}) }
  expect game.buy("bo", 1, "mine") fails Refusal { .. }
  expect game.octopus("ann").banked == 0 and game.octopus("bo").banked == 3
}

test "listings are limited, belong to their seller, and leave with them" {
  var game = market_day()
  expect game.unsell("bo", 1) fails Refusal { reason: "That isn't yours.", preface: "" }
  expect game.buy("ann", 1, "mine") fails Refusal {
    reason: "That's your own listing.",
    preface: "",
  }

  for _ in 0..4 { _ = game.sell("ann", "mossy", 0) }
  expect game.sell("ann", "mossy", 0) fails Refusal { .. }

  game.leave("ann")
  game.join("ann")
  expect game.listings.is_empty()
}

test "a listing is announced, its withdrawal isn't, and its number isn't used again" {
  var play = Play(["bob", "ann"])
  _ = play.game.take_news("bob")
  for line in ["design stripy {stripy}", "sell stripy 1"] { _ = play.send("ann", line) }
  for name in ["ann", "bob"] {
    expect play.game.take_news(name) == "* ann lists stripy for 1 crab, as number 1.\n"
  }

  expect play.send("ann", "unsell 1") == "Taken off the market.\n"
  expect not play.game.has_news("ann") and not play.game.has_news("bob")
  expect play.send("ann", "sell stripy 1") == "Listed as number 2.\n"
}

test "a seller is told of a sale" {
  var play = Play(["bob", "ann"])
  play.game.players.at_to_edit("bob").octopus.carry(1)
  play.pass(1)
  for line in ["design stripy {stripy}", "sell stripy 1"] { _ = play.send("ann", line) }
  _ = play.game.take_news("ann")
  _ = play.send("bob", "buy 1 mine")
  expect play.game.take_news("ann") == "* bob buys stripy from you for 1 crab.\n"
}

test "one player can't flood another with news" {
  var game = market_day()
  _ = game.sell("ann", "mossy", 0)
  _ = game.take_news("ann")
  game.tick()
  for _ in 0..100 {
    game.buy("bo", 2, "free")
    game.leave("bo")
    game.join("bo")
  }

  expect game.take_news("ann").lines().size == 5
}

test "away from the den, the market rates on that rock, and carried crabs can't be spent" {
  var play = Play(["ann", "bo"])
  _ = play.send("ann", "design a 1 all chalk")
  _ = play.send("ann", "sell a 1")
  _ = play.send("bo", "go 31")
  play.pass(1)
  play.game.players.at_to_edit("bo").octopus.carry(2)

  expect play.send("bo", "market") == "1: a from ann for 1 crab, 28 edges against rock 31\n"
  expect play.send("bo", "buy 1 a") fails Refusal { .. }
  expect play.send("bo", "who")
    == "ann: 0 banked, 0 carried, at the den\nbo: 0 banked, 2 carried, at rock 31\n"
}

// ## Changing a price

// On seed 1, ann has listed stripy for 9 crabs as number 1, and bo has banked some crabs. The
// tick has had no announcements, and nobody has news waiting.
fn stripy_for_sale(crabs: Size = 0) -> Play {
  var play = Play(["ann", "bo"])
  _ = play.send("ann", "design stripy {stripy}")
  _ = play.send("ann", "sell stripy 9")
  play.game.players.at_to_edit("bo").octopus.carry(crabs)
  play.pass(1)
  for name in ["ann", "bo"] { _ = play.game.take_news(name) }
  play
}

fn savings(play: Play) -> (Size, Size) {
  (play.game.octopus("ann").banked, play.game.octopus("bo").banked)
}

test "a new price is announced and shown at once, and the same price again isn't announced" {
  var play = stripy_for_sale()
  expect play.send("ann", "price 1 2") == "Number 1 now costs 2 crabs.\n"
  for name in ["ann", "bo"] {
    expect play.game.take_news(name) == "* ann now asks 2 crabs for stripy, number 1.\n"
  }

  expect play.send("bo", "market 31") == "1: stripy from ann for 2 crabs, 0 edges against rock 31\n"
  expect play.send("ann", "price 1 2") == "Number 1 now costs 2 crabs.\n"
  expect not play.game.has_news("ann") and not play.game.has_news("bo")
}

test "a buyer pays the new price, and isn't refunded after a later cut" {
  var play = stripy_for_sale(crabs: 3)
  expect play.send("bo", "buy 1 mine") fails refusal.because("You haven't banked enough crabs.")
  _ = play.send("ann", "price 1 2")
  _ = play.send("bo", "market")
  expect play.send("bo", "buy 1 mine") == "Bought, and kept as mine.\n"
  expect play.game.wardrobe("bo").get("mine") == play.game.wardrobe("ann").get("stripy")
  expect savings(play) == (2, 1)
  expect play.send("ann", "price 1 1") == "Number 1 now costs 1 crab.\n"
  expect savings(play) == (2, 1)
}

test "a listing whose disguise has been forgotten can become a gift of the copy that was listed" {
  var play = stripy_for_sale()
  for line in ["design stripy 1 all moss", "forget stripy", "price 1 0"] {
    _ = play.send("ann", line)
  }

  _ = play.game.take_news("ann")
  for line in ["market", "buy 1 mine"] { _ = play.send("bo", line) }
  expect play.send("bo", "wardrobe") == "design mine {stripy_slots}\n"
  expect not play.game.has_news("ann")
}

test "price is refused as unsell and sell are, and then changes and announces nothing" {
  var play = stripy_for_sale()
  for price in [0, 9] {
    expect play.send("bo", "price 1 {price}") fails refusal.because("That isn't yours.")
  }

  expect play.send("ann", "price 2 1") fails refusal.because(
    "Nothing is for sale under that number."
  )
  for price in ["-1", "two", "", "{Size.largest() + 1}"] {
    replies = ["price 1 {price}", "sell stripy {price}"].map(line => {
      play.send("ann", line) catch refused { refused.reply() }
    })

    expect replies[0].starts_with("! ") and replies[0] == replies[1]
  }

  expect play.send("bo", "market 31") == "1: stripy from ann for 9 crabs, 0 edges against rock 31\n"
  expect not play.game.has_news("ann") and not play.game.has_news("bo")
  _ = play.send("ann", "unsell 1")
  expect play.send("ann", "price 1 2") fails refusal.because(
    "Nothing is for sale under that number."
  )
}

test "a price can be changed in a full stall, which stays full" {
  var play = stripy_for_sale()
  for _ in 0..4 { _ = play.send("ann", "sell stripy 9") }
  price = each(4, Size.largest())
  expect play.send("ann", "price 3 {price}") == "Number 3 now costs {price.with_commas()} crabs.\n"
  expect play.send("bo", "market 31")
    == [1, 2, 3, 4, 5]
      .map(number => {
        crabs = if number == 3 { price } else { 9 }
        "{number}: stripy from ann for {crabs.with_commas()} crabs, 0 edges against rock 31\n"
      })
      .join("")

  expect play.send("ann", "sell stripy 9") fails refusal.because(
    "You can list 5 disguises at a time. Unsell one first."
  )
}

test "a sixth price in a tick isn't announced, but still takes effect" {
  var play = stripy_for_sale()
  _ = play.send("ann", "price 1 9")  // This one is no change, so it uses up no announcement.
  for price in reverse 3..9 {
    expect play.send("ann", "price 1 {price}") == "Number 1 now costs {price} crabs.\n"
  }

  play.join("cy")  // Arrivals share the same five.
  expect play.game.take_news("bo")
    == [8, 7, 6, 5, 4].map(price => "* ann now asks {price} crabs for stripy, number 1.\n").join("")
  expect play.send("bo", "market 31") == "1: stripy from ann for 3 crabs, 0 edges against rock 31\n"
}

// ## Buying after a rise

test "a seller can't raise a price under a buyer, whether or not the rise is announced" {
  var play = stripy_for_sale(crabs: 20)
  _ = play.send("ann", "price 1 {each(0, 9)}")
  _ = play.send("bo", each("market", "who"))
  for _ in 0..each(0, 4) { _ = play.send("ann", "sell stripy 1") }
  expect play.send("ann", "price 1 20") == "Number 1 now costs 20 crabs.\n"
  _ = play.game.take_news("ann")

  // Time, news, a refused market and somebody else's look all leave the buyer protected.
  play.pass(1)
  _ = play.game.take_news("bo")
  expect play.send("bo", "market 99") fails Refusal { .. }
  _ = play.send("ann", "market")
  for _ in 0..2 {
    expect play.send("bo", "buy 1 mine") fails refusal.because(
      "The price has gone up to 20 crabs. Type market before you buy."
    )
  }

  expect savings(play) == (0, 20) and play.send("bo", "wardrobe") == "Your wardrobe is empty.\n"
  expect not play.game.has_news("ann")

  _ = play.send("bo", each("market", "market 59"))
  expect play.send("bo", "buy 1 mine") == "Bought, and kept as mine.\n"
  expect savings(play) == (20, 0)
}

test "any other reason to refuse a purchase is given before a rise" {
  var play = Play(["ann"])
  for line in ["design stripy {stripy}", "sell stripy 0"] { _ = play.send("ann", line) }
  play.join("bob")
  _ = play.send("bob", "design mine 1 all moss")
  _ = play.send("ann", "price 1 3")
  expect play.send("bob", "buy 1 mine") fails refusal.because(
    "You already have a disguise called mine."
  )

  // Too few crabs come before a full wardrobe, too.
  for i in 0..each(0, 49) { _ = play.send("bob", "save d{i}") }
  expect play.send("bob", "buy 1 other") fails refusal.because("You haven't banked enough crabs.")
}

test "a full wardrobe is given as the reason before a rise" {
  var play = stripy_for_sale(crabs: 10)
  for i in 0..50 { _ = play.send("bo", "save d{i}") }
  _ = play.send("ann", "price 1 10")
  expect play.send("bo", "buy 1 mine") fails refusal.because(
    "A wardrobe holds 50 disguises. Forget one first."
  )
}

type Prices = List<Price> where it.size <= 6

test "a purchase goes through just when no price since the buyer's look was lower" (
  earlier: Prices,
  shown: Price,
  later: Prices,
) {
  var play = stripy_for_sale(crabs: 12)
  for price in earlier + [shown] { _ = play.send("ann", "price 1 {price}") }
  _ = play.send("bo", "market")
  for price in later { _ = play.send("ann", "price 1 {price}") }

  asked = later.last() else shown
  is_fair = asked <= shown and later.all(price => asked <= price)
  reply = play.send("bo", "buy 1 mine") catch refused { refused.reply() }
  expect reply.starts_with("Bought") == is_fair
  expect savings(play) == if is_fair { (asked, 12 - asked) } else { (0, 12) }
}

test "a rise doesn't hold up another listing, or a player who arrived after it" {
  var play = stripy_for_sale(crabs: 10)
  for line in ["sell stripy 1", "price 1 10"] { _ = play.send("ann", line) }
  expect play.send("bo", "buy 2 mine") == "Bought, and kept as mine.\n"
  expect play.send("bo", "buy 1 other") fails refusal.because("You haven't banked enough crabs.")

  play.join("cy")
  play.game.players.at_to_edit("cy").octopus.carry(10)
  play.pass(1)
  expect play.send("cy", "buy 1 mine") == "Bought, and kept as mine.\n"
}

test "changing a price over and over doesn't make its listing grow" {
  var play = stripy_for_sale()
  for price in 0..100 {
    _ = play.send("ann", "price 1 {price}")
    _ = play.send("ann", "market")
  }

  expect play.game.listings.at(1).old_quotes.size <= play.game.players.size()
}

// ## Against a plain market, through the lines that players type and read

type Trader = ann | bo | cy
type Label = a | b
type Price = Int where 0 <= it <= 12
type Number = Int where 0 <= it <= 4

type Deal =
  | design(Label, Skin)
  | sell(Label, Price)
  | price(Number, Price)
  | unsell(Number)
  | buy(Number, Label)
  | browse
  | rejoin

data Offer { number: Int, seller: Trader, label: Label, disguise: Skin, price: Int }

type PlainMarket {
  crabs: [Int; 3] = [15, 15, 15],
  disguises: Map<(Trader, Label), Skin> = Map(),
  offers: List<Offer> = [],
  last_number: Int = 0,
  replaced: List<(Trader, Offer)> = [],  // the repriced offers that each trader may have in mind
}

// Returns false if the deal is refused.
fn PlainMarket.apply(edit self, who: Trader, deal: Deal) -> Bool {
  match deal {
    :design(label, disguise) => @disguises[(who, label)] = disguise
    :sell(label, price) => {
      disguise = @disguises.get((who, label)) else return false
      if @offers.count(it => it.seller == who) == 5 { return false }
      @last_number += 1
      @offers.push(Offer { number: @last_number, seller: who, label, disguise, price })
    }
    :price(number, price) => {
      at = @offers.find_where(it => it.number == number and it.seller == who) else return false
      for other in Trader.all { @replaced.push((other, @offers[at])) }
      @offers[at].price = price
    }
    :unsell(number) => {
      at = @offers.find_where(it => it.number == number and it.seller == who) else return false
      _ = @offers.remove(at)
    }
    :buy(number, label) => {
      offer = @offers.first_where(it => it.number == number and it.seller != who) else return false
      if @disguises.has((who, label)) or @crabs[Int(who)] < offer.price { return false }
      for (other, was) in @replaced {
        if other == who and was.number == number and was.price < offer.price { return false }
      }

      @disguises[(who, label)] = offer.disguise
      @crabs[Int(who)] -= offer.price
      @crabs[Int(offer.seller)] += offer.price
    }
    :browse => @replaced.retain(it => it.0 != who)
    :rejoin => {
      @replaced.retain(it => it.0 != who)
      @crabs[Int(who)] = 0
      @disguises.retain((key, _) => key.0 != who)
      @offers.retain(it => it.seller != who)
    }
  }

  true
}

fn PlainMarket.page(self, place: Place, reef: Reef) -> Text {
  if @offers.is_empty() { return "Nothing is for sale.\n" }
  rated = @offers.map(it => (Pose { place, skin: it.disguise }.glare(reef), it))
  lines = rated.sorted_by(((edges, _)) => edges).map(((edges, it)) => {
    offer = "{it.label.name} from {it.seller.name} for {it.price.with_noun("crab", "crabs")}"
    "{it.number}: {offer}, {edges.with_noun("edge", "edges")} against rock {place}\n"
  })

  lines.join("")
}

fn PlainMarket.wardrobe(self, who: Trader) -> Text {
  lines = Label.all.filter_map(label => {
    "design {label.name} {notation.skin_text(try @disguises.get((who, label)))}\n"
  })

  if lines.is_empty() { "Your wardrobe is empty.\n" } else { lines.join("") }
}

// Returns false if the deal is refused.
fn make_deal(edit play: Play, who: Trader, deal: Deal) -> Bool {
  line = match deal {
    :design(label, disguise) => "design {label.name} {notation.skin_text(disguise)}"
    :sell(label, price) => "sell {label.name} {price}"
    :price(number, price) => "price {number} {price}"
    :browse => "market"
    :unsell(number) => "unsell {number}"
    :buy(number, label) => "buy {number} {label.name}"
    :rejoin => {
      play.game.leave(who.name)
      play.join(who.name) catch _ { return false }
      return true
    }
  }

  _ = play.send(who.name, line) catch _ { return false }
  true
}

test "the market agrees with a plain one" (stock: [Skin; 3], deals: List<(Trader, Deal)>) {
  var play = Play(["ann", "bo", "cy"]), plain = PlainMarket {}
  for who in Trader.all { play.game.players.at_to_edit(who.name).octopus.carry(15) }
  play.pass(1)

  // Everyone begins with a listing, so that most purchases have something to find.
  var opening = List<(Trader, Deal)>()
  for at, who in Trader.all {
    opening.append([(who, :design(:a, stock[at])), (who, :sell(:a, 5 * at))])
  }

  for (who, deal) in opening + deals {
    expect make_deal(edit play, who, deal) == plain.apply(who, deal)

    // Looking at the market lets a player buy at a raised price, so this looks at a copy.
    var glimpse = copy play
    expect glimpse.send(who.name, "market 47") == plain.page(47, play.game.reef)
    for each in Trader.all {
      expect play.send(each.name, "wardrobe") == plain.wardrobe(each)
      expect play.game.octopus(each.name).banked == plain.crabs[Int(each)]
    }
  }
}
