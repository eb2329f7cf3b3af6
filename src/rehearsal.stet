// `try` and `do`. Each `try` replaces the session's rehearsal: with its own if it succeeds, and
// with none if it's refused. `do` plans that rehearsal for as long as it still holds.
part rehearsal_rows

import ./drawing
import ./forecast { Outlook }
import ./game { Game }
import ./groupers
import ./names { Name }
import ./octopus { Octopus, Pose, Step }
import ./orders { Cue }
import ./places { Place }
import ./reef { Reef }
import ./refusal { Refusal }
import ./warnings

// The orders that `try` was last given, and the steps and lurks that they meant from `start`.
pub data Rehearsed { orders: Text, start: Pose, cues: List<Cue> }

// ## Trying

// A bare `try` and a `try; go e` count too, though they're refused.
pub fn is_try(line: Str) -> Bool { line.cut(';').0.words().first() == "try" }

// For a line that's too long. Only its start has arrived, which may be too little to tell.
pub fn may_be_try(start: Str) -> Bool { is_try(start) or "try".starts_with(start) }

// Answers a line that `is_try`.
pub fn rehearse(game: Game, name: Name, line: Str, edit rehearsed: Rehearsed?) -> Text {
  claim if fails { rehearsed is none }
  claim if succeeds {
    rehearsed is some(it)
      and it.is_shown_by(result, game, name)
      and it.orders == orders_to_try(line)
      and it.start == game.octopus(name).planned_pose()
      and it.cues == game.cues_for(name, it.orders)
  }

  rehearsed = none
  me = game.octopus(name)
  tried = orders_to_try(line)
  cues = game.cues_for(name, tried)
  fixed = orders.fixed_steps(cues)

  // `schedule` checks the room too, but only a line that's refused as unsafe is shown its rows.
  me.check_room(fixed)
  added = game.schedule(name, cues) catch unsafe {
    fail Refusal { ..unsafe, preface: rows(me, fixed, game.reef, game.now) }
  }

  rehearsed = Rehearsed { orders: tried, start: me.planned_pose(), cues }
  rows(me, added.steps, game.reef, game.now)
    + added.lengths_text()
    + warnings.verdict(me, added.steps, game.reef, game.now)
    + "Type do to plan these orders.\n"
}

fn orders_to_try(line: Str) -> Text {
  words = line.words().list()
  if words is not ["try", _, ..] { fail orders.not_a_command() }
  words[1..].join(" ")
}

pub spec fn Rehearsed.is_shown_by(self, reply: Str, game: Game, name: Name) -> Bool {
  @start == game.octopus(name).planned_pose()
    and game.schedule(name, @cues) returns added
    and reply.starts_with(rows(game.octopus(name), added.steps, game.reef, game.now))
}

// ## Doing

// Returns the cues for `do` to plan. It's refused if the same orders would now mean other steps, as
// they may from another rock, or after a change to a disguise.
pub fn confirm(game: Game, name: Name, rehearsed: Rehearsed?) -> List<Cue> {
  shown = rehearsed else fail refusal.because("Try some orders first.")
  if game.octopus(name).planned_pose() != shown.start
      or not shown.has_steps_of(game.cues_for(name, shown.orders)) {
    fail refusal.because("Things have changed since that rehearsal. Again: try {shown.orders}")
  }

  shown.cues
}

pub fn Rehearsed.has_steps_of(self, cues: [Cue]) -> Bool {
  orders.fixed_steps(@cues) == orders.fixed_steps(cues)
}
