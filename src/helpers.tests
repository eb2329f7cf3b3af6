// What the tests of several modules share.
import ./commands { Session }
import ./game { Game }
import ./names { Name }

// The patches that match rock 31 of seed 1 perfectly, and all five slots as `wardrobe` lists them.
pub const stripy = "1 all chalk, 2 b2:e5 coral|slate"
pub const stripy_slots = "{stripy}, 3 none, 4 none, 5 none"

// A game, with a session for each player. Tests type their lines through `send`, apart
// from those in main.tests, which use a connection.
pub data Play { game: Game, sessions: Map<Name, Session> = Map() }

// These players have just arrived, and there has been no tick yet.
pub fn Play.new(players: [Name], seed: Int = 1) -> Play {
  var play = Play { game: Game(seed) }
  for name in players { play.join(name) }
  play
}

pub fn Play.join(edit self, name: Name) {
  @game.join(name)
  @sessions[name] = Session { name }
}

// Returns the reply. A refusal is a failure, so a test can't overlook one.
pub fn Play.send(edit self, name: Name, line: Str) -> Text {
  edit session = @sessions.get(name) else panic("that player hasn't joined")
  commands.run(edit @game, edit session, line)
}

pub fn Play.pass(edit self, ticks: Int) {
  for _ in 0..ticks { @game.tick() }
}

pub fn Play.plan_size(self, name: Name) -> Size { @game.octopus(name).plan.size }

// ann is alone, with two disguises: `s` for rock 31, and `d` for rock 35.
pub fn ready_to_hunt() -> Play {
  var play = Play(["ann"])
  _ = play.send("ann", "design s {stripy}")
  _ = play.send(
    "ann",
    "design d 1 all slate, 2 b2:d5 coral, 3 f1:h3 plum, 4 a4:a6 moss, 5 b6:d6 moss",
  )
  play
}
