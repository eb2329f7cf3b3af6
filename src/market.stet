// Where players sell copies of their disguises for banked crabs. quotes.stet protects a buyer from
// a rise in price.
part of game

const max_listings_each = 5

// A copy of a disguise as it was when it was listed. Its number is never used again, so a seller
// can't change the goods under a buyer.
pub data Listing {
  seller: Name,
  label: Name,
  disguise: Skin,
  price: Size,
  // The quotes that players had for it when its price last changed, by their `quoted_at`.
  old_quotes: Map<Size, Size> = Map(),
}

// The numbers of a seller's listings.
fn Game.stall(self, seller: Name) -> List<Int> {
  claim every number in result { @listings.get(number)?.seller == seller }
  claim every number: Int {
    @listings.get(number)?.seller != seller or result.has(number)
  }

  claim every j in 0..result.size {
    every i in 0..j { result[i] != result[j] }
  }

  @listings.keys_where((_, listing) => listing.seller == seller)
}

// Returns the listing's number.
pub fn Game.sell(edit self, seller: Name, label: Name, price: Size) -> Int {
  spec offered = (old self).wardrobe(seller).disguises.get(label)
  claim succeeds == (offered is not none and (old self).stall(seller).size < 5)

  // **True listings.** A new number holds the disguise and the price that were offered.
  claim if succeeds {
    offered is some(disguise)
      and not (old @listings).has(result)
      and @listings.get(result) == Listing { seller, label, disguise, price }
  }

  claim every number: Int {
    (succeeds and number == result) or @listings.get(number) == (old @listings).get(number)
  }

  claim @spares_all_but(seller, old self) and @has_savings_of(old self)

  disguise = @wardrobe(seller).get(label)
  if @stall(seller).size >= max_listings_each {
    fail refusal.because("You can list {max_listings_each} disguises at a time. Unsell one first.")
  }

  @listing_count += 1
  @listings.put(@listing_count, Listing { seller, label, disguise, price })
  @tell_everyone("{seller} lists {label} for {news.crab_count(price)}, as number {@listing_count}.")
  @listing_count
}

fn Game.listing(self, number: Int) -> Listing {
  @listings.get(number) else fail refusal.because("Nothing is for sale under that number.")
}

fn Game.own_listing(self, seller: Name, number: Int) -> Listing {
  listing = @listing(number)
  if listing.seller != seller { fail refusal.because("That isn't yours.") }
  listing
}

pub fn Game.reprice(edit self, seller: Name, number: Int, price: Size) {
  // **The seller's to set.** Only its seller can change a listing's price, and always can.
  claim succeeds == ((old @listings).get(number)?.seller == seller)
  claim if succeeds {
    @listings.get(number)?.price == price
      and @listings.get(number)?.goods() == (old @listings).get(number)?.goods()
  }

  claim if fails or (old @listings).get(number)?.price == price { identical(self, old self) }

  // **Just the price.** No other listing changes, and nothing about a player but their news.
  claim every other: Int {
    other == number or identical(@listings.get(other), (old @listings).get(other))
  }

  claim @players_differ_only_in_news_from(old self)
  claim @spares_all_but(seller, old self) and @has_savings_of(old self)

  listing = @own_listing(seller, number)
  if price == listing.price { return }

  @listings.put(number, Listing { ..listing, price, old_quotes: @quotes_for(listing) })
  @price_changes += 1
  @tell_everyone("{seller} now asks {news.crab_count(price)} for {listing.label}, number {number}.")
}

pub fn Game.unsell(edit self, seller: Name, number: Int) {
  // Only its seller can withdraw a listing, and always can.
  claim succeeds == ((old @listings).get(number)?.seller == seller)
  claim every other: Int {
    @listings.get(other)
      == if succeeds and other == number { none } else { (old @listings).get(other) }
  }

  claim @spares_all_but(seller, old self) and @has_savings_of(old self)

  _ = @own_listing(seller, number)
  @listings.remove(number)
}

// The buyer gets a copy, called `label`, and the listing stays up.
pub fn Game.buy(edit self, buyer: Name, number: Int, label: Name) {
  // **Open for business.** Anyone else can buy it who has the crabs, room for it and a free label,
  // unless its price is above their quote.
  spec owned = (old self).wardrobe(buyer).disguises
  claim succeeds
    == ((old @listings).get(number) is some(wanted)
      and wanted.seller != buyer
      and wanted.price <= (old self).octopus(buyer).banked
      and (old self).quote(buyer, number) == wanted.price
      and owned.size < 50
      and not owned.has(label))
  claim if fails { identical(self, old self) }
  claim identical(@listings, old @listings)

  // **Fair trades.** The buyer gets what was listed, and the seller gets what the buyer pays.
  claim if succeeds {
    (old @listings).get(number) is some(bought)
      and @wardrobe(buyer).disguises.get(label) == bought.disguise
      and @octopus(buyer).banked == (old self).octopus(buyer).banked - bought.price
      and @octopus(bought.seller).banked == (old self).octopus(bought.seller).banked + bought.price
  }

  // **No bait and switch.** It costs the buyer no more than their quote.
  claim if succeeds {
    (old self).quote(buyer, number) is some(most)
      and (old self).octopus(buyer).banked - @octopus(buyer).banked <= most
  }

  // Nobody else is affected.
  claim every other: Name {
    other == buyer
      or (old @listings).get(number)?.seller == other
      or identical(@players.get(other), (old @players).get(other))
  }

  // Nobody loses a disguise by buying another.
  claim if succeeds {
    every kept, disguise in owned { @wardrobe(buyer).disguises.get(kept) == disguise }
  }

  claim if succeeds { @has_sold(number, buyer, old self) }
  claim @spares_all_but(buyer, old self)

  // The order below is the order of refusals, and a rise in price has to come last. So this pays
  // and fills the wardrobe first, on copies that are only put back once nothing can refuse.
  listing = @listing(number)
  if listing.seller == buyer { fail refusal.because("That's your own listing.") }
  var customer = copy @players.at(buyer), seller = copy @players.at(listing.seller)
  if customer.wardrobe.disguises.has(label) {
    fail refusal.because("You already have a disguise called {label}.")
  }

  octopus.pay(edit customer.octopus, edit seller.octopus, listing.price)
  customer.wardrobe.put(label, listing.disguise)
  if listing.price > listing.quote(customer.quoted_at) {
    fail refusal.because(
      "The price has gone up to {news.crab_count(listing.price)}. Type market before you buy."
    )
  }

  // A free copy could be taken over and over, so the seller isn't told of those.
  if listing.price > 0 {
    seller.tell("{buyer} buys {listing.label} from you for {news.crab_count(listing.price)}.")
  }

  @players.put(buyer, customer)
  @players.put(listing.seller, seller)
}

// ## Terms for claims

// What a listing's number stands for, whatever its price.
spec fn Listing.goods(self) -> (Name, Name, Skin) { (@seller, @label, @disguise) }

pub spec fn Game.keeps_offers_of(self, before: Game) -> Bool {
  opaque

  @listing_count >= before.listing_count and every number: Int {
    number > before.listing_count
      or @listings.get(number) is none
      or @listings.get(number)?.goods() == before.listings.get(number)?.goods()
  }
}

pub spec fn Game.keeps_prices_of(self, before: Game) -> Bool {
  opaque

  every number: Int {
    if before.listings.get(number) is some(was) and @listings.get(number) is some(it) {
      it.price == was.price
    }
  }
}

pub spec fn Game.has_savings_of(self, before: Game) -> Bool {
  opaque

  every name: Name { @banked_by(name) == before.banked_by(name) }
}

// The only crabs that have moved are a listing's price, from this buyer to its seller, and the
// buyer has gained a copy of its disguise.
pub spec fn Game.has_sold(self, number: Int, buyer: Name, before: Game) -> Bool {
  opaque

  before.listings.get(number) is some(sold)
    and (any label: Name {
      before.disguise_of(buyer, label) is none and @disguise_of(buyer, label) == sold.disguise
    })
    and every name: Name {
      earned = if name == sold.seller { sold.price } else { 0 }
      spent = if name == buyer { sold.price } else { 0 }
      @banked_by(name) == before.banked_by(name) + earned - spent
    }
}

spec fn Game.disguise_of(self, name: Name, label: Name) -> Skin? {
  (try @players.get(name)).wardrobe.disguises.get(label)
}

spec fn Game.banked_by(self, name: Name) -> Int { @players.get(name)?.octopus.banked else 0 }
