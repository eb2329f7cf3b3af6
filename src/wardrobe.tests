import ./helpers { Play, stripy, stripy_slots }
import ./places { Place }
import ./skin { Change }

test "a full wardrobe takes no new disguise, but an old one can be changed" {
  var wardrobe = Wardrobe()
  for i in 0..50 { wardrobe.put("d{i}", Skin {}) }
  expect wardrobe.put("more", Skin {}) fails refusal.Refusal { .. }
  wardrobe.put("d0", notation.parse_skin("1 all moss"))
  wardrobe.forget("d1")
  wardrobe.put("more", Skin {})
  expect wardrobe.get("d1") fails refusal.Refusal { .. }
}

test "a full wardrobe refuses a new save or sketch, but an old disguise can be saved over" {
  var play = Play(["ann"])
  for i in 0..50 { _ = play.send("ann", "design d{i} 1 all moss") }
  for line in ["save extra", "sketch extra 23"] {
    expect play.send("ann", line) fails refusal.because(
      "A wardrobe holds 50 disguises. Forget one first."
    )
  }

  expect play.send("ann", "save d0") == """
    Kept d0, with 0 of 5 patches.
    To undo: design d0 1 all moss, 2 none, 3 none, 4 none, 5 none

    """
}

test "a design's last patch for a slot is kept, and a disguise is forgotten only once" {
  var play = Play(["ann"])
  expect play.send("ann", "design x 1 all moss, 1 a1 sand") == "Kept x, with 1 of 5 patches.\n"
  expect play.send("ann", "wardrobe") == "design x 1 a1 sand, 2 none, 3 none, 4 none, 5 none\n"
  expect play.send("ann", "forget x") == "Forgot x.\n"
  expect play.send("ann", "forget x") fails refusal.because("You have no disguise called x.")
}

// ## Undoing

// A reply offers an undo exactly if a disguise was changed, and typing it brings the old one back.
pub fn check_undo(reply: Str, before: Wardrobe, play: Play, name: Name) {
  changed = before.disguises.filter_map((label, was) => {
    if play.game.wardrobe(name).disguises.get(label) is some(it) and it != was {
      label
    } else {
      none
    }
  })

  expect reply.count("To undo") == changed.size
  for label in changed {
    undo = reply.lines()[1].strip_prefix("To undo: ") else panic("the undo isn't the second line")
    expect undo.starts_with("design {label} ") and before.design_lines().lines().has(undo)

    var undone = copy play
    _ = undone.send(name, undo)
    expect undone.game.wardrobe(name).disguises == before.disguises
  }
}

test "a bought disguise that's overwritten can be brought back" {
  var play = Play(["ann", "bob"])
  for line in ["design stripy {stripy}", "sell stripy 0"] { _ = play.send("ann", line) }
  for line in ["market", "buy 1 mine"] { _ = play.send("bob", line) }

  undo = "design mine {stripy_slots}"
  expect play.send("bob", "save mine") == "Kept mine, with 0 of 5 patches.\nTo undo: {undo}\n"
  expect play.send("bob", undo)
    == "Kept mine, with 2 of 5 patches.\nTo undo: design mine 1 none, 2 none, 3 none, 4 none, 5 none\n"
  expect play.send("bob", "show mine 31").starts_with("Against rock 31: 0 edges.")
}

test "there's nothing to undo for a new or unchanged disguise, and a sketch is undone first" {
  var play = Play(["ann"])
  for _ in 0..2 {
    expect play.send("ann", "design stripy {stripy}") == "Kept stripy, with 2 of 5 patches.\n"
  }

  expect play.send("ann", "sketch stripy 23").lines()[..3] == [
    "Kept stripy, with 4 of 5 patches.",
    "To undo: design stripy {stripy_slots}",
    "Against rock 23: 0 edges.",
  ]
}

test "any disguise can be brought back after any way of changing it" (
  kept: Skin,
  change: Change,
  place: Place,
) {
  var play = Play(["ann"])
  play.game.keep_disguise("ann", "it", kept)
  line = each("save it", "design it {notation.change_text(change)}", "sketch it {place}")
  before = copy play.game.wardrobe("ann")
  check_undo(play.send("ann", line), before, play, "ann")
}
