// The game's tick: everyone takes a step and is judged, and then the crabs come out.
part of game

pub fn Game.tick(edit self) {
  claim @now == old @now + 1 and @reef == old @reef and identical(@listings, old @listings)

  // Every octopus gets exactly one tick.
  claim for_everyone(old self, self, (was, it) => it.follows(was, @reef, @now))

  // **One at a time.** No two slots of anyone's skin change in the same tick.
  claim for_everyone(old self, self, (was, it) => {
    it.octopus.pose.skin.is_one_change_from(was.octopus.pose.skin)
  })

  // **Never spotted.** A motionless perfect match is left in peace, whatever the others do.
  claim for_everyone(old self, self, (was, it) => {
    not was.octopus.will_hide(@reef)
      or (it.octopus.pose.place == was.octopus.pose.place
        and it.octopus.alarm <= was.octopus.alarm
        and it.last_sighting == was.last_sighting)
  })

  // **Crabs.** A player keeps their crabs, but for those that they carry if they're spotted, and
  // gains only a nest that they've won. That nest is then empty, at least until the next
  // restocking.
  claim every name: Name {
    if (old @players).get(name) is some(was) {
      @players.get(name) is some(it)
        and it.octopus.banked >= was.octopus.banked
        and it.octopus.carried + it.octopus.banked
          == was.octopus.crabs_kept(@reef, @now) + @catch_of(name, old @nests)
    }
  }

  claim every place: Place {
    @now % 10 == 0
      or @nests.count_at(place) == if @is_hunted(place) { 0 } else { (old @nests).count_at(place) }
  }

  claim every place in (old @nests).rocks { not @is_hunted(place) or @has_winner(place) }

  @now += 1
  @announcements = 0
  @move_everyone()
  spec moved = self
  @hunt_everywhere()
  @nests.restock(@now, @players.size())
  proof catches_change_no_winner(moved, self)
}

fn Game.move_everyone(edit self) {
  claim identical(self, Game { ..old self, players: @players })
  claim for_everyone(old self, self, (was, it) => it.follows(was, @reef, @now))
  claim for_everyone(
    old self,
    self,
    (was, it) => it.octopus.carried + it.octopus.banked == was.octopus.crabs_kept(@reef, @now),
  )

  everyone = @players.keys()
  prove every name: Name { everyone.has(name) == @players.has(name) }
  prove every j in 0..everyone.size {
    every i in 0..j { everyone[i] != everyone[j] }
  }

  for done, next in everyone {
    invariant every name: Name { @players.has(name) == (old @players).has(name) }
    invariant every at in done..everyone.size {
      identical(@players.get(everyone[at]), (old @players).get(everyone[at]))
    }

    invariant every at in 0..done {
      (old @players).get(everyone[at]) is some(was)
        and @players.get(everyone[at]) is some(it)
        and it.follows(was, @reef, @now)
        and it.octopus.carried + it.octopus.banked == was.octopus.crabs_kept(@reef, @now)
    }

    @players.at_to_edit(next).tick(@reef, @now)
  }
}

fn Player.tick(edit self, reef: Reef, now: Size) {
  claim @follows(old self, reef, now)
  claim @octopus.carried + @octopus.banked == (old @octopus).crabs_kept(reef, now)

  outcome = @octopus.tick(reef, now)
  watcher = groupers.watcher(@octopus.pose.place, now)
  if outcome.sighting is some(sighting) { @last_sighting = sighting }
  for line in news.of_tick(@octopus, outcome, @watcher, watcher) { @tell(line) }
  @watcher = watcher
}

// The sighting that a player can ask about is the last one that added to their alarm.
spec fn Player.follows(self, was: Player, reef: Reef, now: Size) -> Bool {
  @octopus.follows(was.octopus, reef, now)
    and @last_sighting == (was.octopus.next_sighting(reef, now) else was.last_sighting)
    and identical(@wardrobe, was.wardrobe)
    and @quoted_at == was.quoted_at
}
