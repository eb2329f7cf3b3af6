// Stops a seller from raising a price under a buyer. A player's quote for a listing is the most
// that they can be charged for it: the lowest price that it has had since they last typed `market`,
// or else arrived.
//
// Quotes aren't stored for each player. The game counts its changes of price, a player has the
// count that they were quoted at, and those with the same count share a quote in each listing.
part of game

fn Listing.quote(self, quoted_at: Size) -> Size {
  claim result <= @price

  min(@old_quotes.get(quoted_at) else @price, @price)
}

// Everyone's quotes for a listing, for it to keep as its price changes.
fn Game.quotes_for(self, listing: Listing) -> Map<Size, Size> {
  claim every quoted_at, _ in result { quoted_at <= @price_changes }
  claim every name: Name {
    if @players.get(name) is some(it) { result.get(it.quoted_at) == listing.quote(it.quoted_at) }
  }

  everyone = @players.keys()
  prove every name: Name { everyone.has(name) == @players.has(name) }
  Map.of(everyone, name => {
    quoted_at = @players.at(name).quoted_at
    (quoted_at, listing.quote(quoted_at))
  })
}

// Call this only when the player is shown every listing's price.
pub fn Game.refresh_quotes(edit self, name: Name) {
  claim @has_fresh_quotes(name) and @honors_quotes_of(old self, apart_from: name)
  claim @spares_all_but(name, old self) and @has_savings_of(old self)

  @players.at_to_edit(name).quoted_at = @price_changes
}

// ## Terms for claims

spec fn Game.quote(self, name: Name, number: Int) -> Size? {
  (try @listings.get(number)).quote((try @players.get(name)).quoted_at)
}

// This player is quoted each listing's present price.
pub spec fn Game.has_fresh_quotes(self, name: Name) -> Bool {
  opaque

  every number: Int { @quote(name, number) == @listings.get(number)?.price }
}

// Each player's quotes are as they were, unless a price has fallen below one.
pub spec fn Game.honors_quotes_of(self, before: Game, apart_from: Name?) -> Bool {
  opaque

  every name: Name {
    name == apart_from or every number: Int {
      if before.quote(name, number) is some(was)
          and @players.has(name)
          and @listings.get(number) is some(it) {
        @quote(name, number) == min(was, it.price)
      }
    }
  }
}
