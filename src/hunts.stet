// Hands each nest's crabs to the best of those who have lain in wait for them.
part of game

// ## The rules

spec fn Game.is_hunting(self, name: Name, place: Place) -> Bool {
  @players.get(name) is some(it) and it.octopus.pose.place == place and it.octopus.still_ticks >= 5
}

spec fn Game.is_hunted(self, place: Place) -> Bool {
  any name: Name { @is_hunting(name, place) }
}

// The better disguised wins. A tie goes to whoever has waited longest, and then by name.
spec fn Game.beats(self, name: Name, other: Name) -> Bool {
  me = @players.get(name)?.octopus else return false
  rival = @players.get(other)?.octopus else return false
  (mine, theirs) = (me.pose.glare(@reef), rival.pose.glare(@reef))
  if mine != theirs { return mine < theirs }
  if me.still_ticks != rival.still_ticks { return me.still_ticks > rival.still_ticks }
  name < other
}

spec fn Game.wins(self, name: Name, place: Place) -> Bool {
  @is_hunting(name, place) and every other: Name {
    other == name or not @is_hunting(other, place) or @beats(name, other)
  }
}

spec fn Game.has_winner(self, place: Place) -> Bool {
  any name: Name { @wins(name, place) }
}

// **Once each.** No rock has two winners.
pub proof fn one_hunter_wins(game: Game, place: Place, a: Name, b: Name) {
  claim if game.wins(a, place) and game.wins(b, place) { a == b }
}

// What a player wins from these nests.
spec fn Game.catch_of(self, name: Name, nests: Nests) -> Int {
  place = @players.get(name)?.octopus.pose.place else return 0
  if @wins(name, place) { nests.count_at(place) } else { 0 }
}

spec fn Game.carried_by(self, name: Name) -> Int { @players.get(name)?.octopus.carried else 0 }

spec fn Player.is_same_but_for_catch(self, was: Player) -> Bool {
  @octopus.is_same_but_for_catch(was.octopus)
    and @last_sighting == was.last_sighting
    and identical(@wardrobe, was.wardrobe)
    and @quoted_at == was.quoted_at
}

proof fn catches_change_no_winner(before: Game, after: Game) {
  require before.reef == after.reef
  require for_everyone(before, after, (was, it) => it.is_same_but_for_catch(was))

  claim every place: Place { after.is_hunted(place) == before.is_hunted(place) }
  claim every place: Place {
    every name: Name { after.wins(name, place) == before.wins(name, place) }
  }
}

// ## The hunt

fn Game.hunt_everywhere(edit self) {
  spec start = old self
  claim identical(self, Game { ..start, players: @players, nests: @nests })
  claim for_everyone(start, self, (was, it) => it.is_same_but_for_catch(was))
  claim every place in start.nests.rocks { not start.is_hunted(place) or start.has_winner(place) }
  claim every place: Place {
    @nests.count_at(place) == if start.is_hunted(place) { 0 } else { start.nests.count_at(place) }
  }

  claim every name: Name {
    @carried_by(name) == start.carried_by(name) + start.catch_of(name, start.nests)
  }

  rocks = copy @nests.rocks
  for done, next in rocks {
    invariant identical(self, Game { ..start, players: @players, nests: @nests })
    invariant for_everyone(start, self, (was, it) => it.is_same_but_for_catch(was))
    invariant every place in rocks[..done] { not start.is_hunted(place) or start.has_winner(place) }
    invariant every place: Place {
      is_raided = rocks[..done].has(place) and start.is_hunted(place)
      @nests.count_at(place) == if is_raided { 0 } else { start.nests.count_at(place) }
    }

    invariant every name: Name {
      @carried_by(name) + start.catch_of(name, @nests)
        == start.carried_by(name) + start.catch_of(name, start.nests)
    }

    proof catches_change_no_winner(start, self)
    @hunt(next)
  }
}

fn Game.hunt(edit self, place: Place) {
  spec start = old self
  claim identical(self, Game { ..start, players: @players, nests: @nests })
  claim for_everyone(start, self, (was, it) => it.is_same_but_for_catch(was))
  claim start.is_hunted(place) == start.has_winner(place)
  claim every rock: Place {
    is_raided = rock == place and start.is_hunted(place)
    @nests.count_at(rock) == if is_raided { 0 } else { start.nests.count_at(rock) }
  }

  claim every name: Name {
    won = if start.wins(name, place) { start.nests.count_at(place) } else { 0 }
    @carried_by(name) == start.carried_by(name) + won
  }

  hunters = @hunters(place)
  winner = @best_of(hunters) else return
  prove every name: Name { @wins(name, place) == (name == winner) } by {
    one_hunter_wins(self, place, name, winner)
  }

  caught = @nests.raid(place)
  @players.at_to_edit(winner).octopus.carry(caught)
  for name in hunters {
    line = if name == winner {
      "You catch {news.crab_count(caught)}! Bring your catch home to the den."
    } else {
      "{winner} beats you to the crabs."
    }

    @players.at_to_edit(name).tell(line)
  }
}

fn Game.hunters(self, place: Place) -> List<Name> {
  claim every name in result { @is_hunting(name, place) }
  claim every name: Name { not @is_hunting(name, place) or result.has(name) }

  @players.keys_where((_, player) => {
    player.octopus.pose.place == place and player.octopus.still_ticks >= crabs.ambush_ticks
  })
}

fn Game.best_of(self, hunters: [Name]) -> Name? {
  claim (result is none) == hunters.is_empty()
  claim if result is some(best) {
    hunters.has(best) and every other in hunters { other == best or @beats(best, other) }
  }

  hunters.min_by(name => (@octopus(name).pose.glare(@reef), -@octopus(name).still_ticks, name[..]))
}
