// Plays whole games of generated commands, through the same function as a client's lines.
import ./helpers { Play }
import ./skin { Change }
import ./wardrobe { check_undo }
import ./warnings { check_warning }

type Who = ann | bo
type Label = a | b
type Small = Int where 0 <= it <= 3

type Move =
  | ticks(Small)
  | rejoin(Who)
  | typed(Who, Text)
  | words(Who, List<u8>)
  | paint(Who, Change)
  | visit(Who, Place)
  | stop(Who)
  | sketch(Who, Label, Place)
  | design(Who, Label, Change)
  | save(Who, Label)
  | wear(Who, Label)
  | sell(Who, Label, Small)
  | price(Who, Small, Small)
  | buy(Who, Small, Label)

const vocabulary: List<Text> = """
  go paint wait lurk wear blend try do stop plan look map hint why who design sketch save show forget
  wardrobe market sell price unsell buy color on ; , 0 1 5 6 31 59 den n e a all a1:h6 moss none -1
  """.words()
  .map(word => copy word)

// Whatever the line is, its reply has the right undo and the right warning.
fn check_line(edit play: Play, name: Name, line: Str) {
  before = copy play.game.players.at(name)
  reply = play.send(name, line) catch _ { "refused" }
  check_undo(reply, before.wardrobe, play, name)
  has_new_plan = play.game.octopus(name).plan != before.octopus.plan
  if has_new_plan or reply.starts_with("Planned") or reply.starts_with("You keep still") {
    check_warning(reply, play.game, name)
  }
}

fn tick_and_check(edit game: Game) {
  before = Who.all.map(who => copy game.octopus(who.name))
  game.tick()
  for at, who in Who.all {
    was = before[at]
    now = game.octopus(who.name)
    expect [0, 1, 2, 3, 4].count(slot => now.pose.skin.slots[slot] != was.pose.skin.slots[slot])
      <= 1

    is_still = was.plan.first() is not some(:swim(_))
    rock = game.reef.rock(was.pose.place)
    picture = now.pose.skin.picture()
    is_perfect =
      List.filled_by(48, cell => rock[cell] is none or rock[cell] == picture[cell]).all(it => it)
    if is_still and is_perfect {
      expect now.pose.place == was.pose.place and now.alarm <= was.alarm
    }
  }
}

test "whatever players type, the rules hold and nothing panics" (moves: List<Move>) {
  var play = Play(["ann", "bo"])
  for move in moves {
    (who, line) = match move {
      :ticks(count) => {
        for _ in 0..5 * count { tick_and_check(edit play.game) }
        continue
      }
      :rejoin(who) => {
        play.game.leave(who.name)
        play.game.join(who.name)
        continue
      }
      :typed(who, text) => (who, copy text)
      :words(who, picks) => (who, picks.map(pick => vocabulary[pick % vocabulary.size]).join(" "))
      :paint(who, change) => (who, "paint {notation.change_text(change)}")
      :visit(who, place) => (who, "go {place}; blend")
      :stop(who) => (who, "stop")
      :sketch(who, label, place) => (who, "sketch {label.name} {place}")
      :design(who, label, change) => (who, "design {label.name} {notation.change_text(change)}")
      :save(who, label) => (who, "save {label.name}")
      :wear(who, label) => (who, "wear {label.name}")
      :sell(who, label, price) => (who, "sell {label.name} {price}")
      :price(who, number, price) => (who, "price {number} {price}")
      :buy(who, number, label) => (who, "buy {number} {label.name}")
    }

    check_line(edit play, who.name, line)
  }

  for who in Who.all {
    for view in ["map", "why", "market", "who"] { _ = play.send(who.name, view) }
  }
}
