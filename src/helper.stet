// The automatic match. It's rough on purpose, so that a player can beat it: it looks only one
// change ahead, and it doesn't know about stripes.
import ./sight { Rock }
import ./skin { Area, Change, Color, Patch, Skin, Slot }

// Returns a change that leaves fewer edges standing out, if the search finds one.
pub fn suggest(worn: Skin, rock: Rock) -> Change? {
  // **Never worse.** In fact a suggestion is always strictly better.
  claim if result is some(change) { is_better(worn.after(change), worn, rock) }

  var best: Change? = none, best_glare = glare_of(worn, rock)
  for change in candidates(worn, rock) {
    invariant best_glare <= glare_of(worn, rock)

    glare = glare_of(worn.after(change), rock)
    if glare < best_glare {
      best = change
      best_glare = glare
    }
  }

  best
}

// The claims go by what a grouper counts, whatever the search goes by.
pub spec fn is_better(worn: Skin, than: Skin, rock: Rock) -> Bool {
  sight.glare(worn.picture(), rock) < sight.glare(than.picture(), rock)
}

fn glare_of(worn: Skin, rock: Rock) -> Size { sight.glare(worn.picture(), rock) }

// Lower slots come first and win ties, which leaves room to paint detail over them.
fn candidates(worn: Skin, rock: Rock) -> List<Change> {
  var changes = List<Change>()
  for slot in 0..skin.max_patches {
    changes.push(Change { slot, patch: none })
    for color in Color.all {
      changes.push(Change { slot, patch: Patch { area: skin.whole, fill: :solid(color) } })
      if best_area(gains(worn, rock, slot, color)) is some(area) {
        changes.push(Change { slot, patch: Patch { area, fill: :solid(color) } })
      }
    }
  }

  changes
}

// For each cell: 1 if a patch of this color in this slot would put it right, -1 if that would spoil
// it, and otherwise 0.
type Gains = [i8; skin.cell_count]

fn gains(worn: Skin, rock: Rock, slot: Slot, color: Color) -> Gains {
  without = worn.after(Change { slot, patch: none }).picture()
  covered =
    worn.after(Change { slot, patch: Patch { area: skin.whole, fill: :solid(color) } }).picture()
  var cells: Gains = [0; skin.cell_count]
  for cell in 0..skin.cell_count {
    if rock[cell] == covered[cell] { cells[cell] += 1 }
    if rock[cell] == without[cell] { cells[cell] -= 1 }
  }

  cells
}

// The area whose gains have the greatest sum, if that's above zero.
fn best_area(cells: Gains) -> Area? {
  var best: Area? = none, best_sum = 0
  for top in 0..skin.height {
    var column_sums = [0; skin.width]
    for bottom in top..skin.height {
      var left = 0, sum = 0
      for right in 0..skin.width {
        column_sums[right] += cells[bottom * skin.width + right]
        if sum <= 0 {
          left = right
          sum = 0
        }

        sum += column_sums[right]
        if sum > best_sum {
          best = Area { left, top, right, bottom }
          best_sum = sum
        }
      }
    }
  }

  best
}

// Follows suggestions until there are no more.
pub fn blend(worn: Skin, rock: Rock) -> List<Change> {
  // **Never worse.** Each change improves on the skin that those before it leave.
  claim every at in 0..result.size {
    is_better(worn.after_all(result[..at + 1]), worn.after_all(result[..at]), rock)
  }

  claim not is_better(worn, worn.after_all(result), rock)

  // It goes on until the helper has no more to suggest, which always comes.
  claim suggest(worn.after_all(result), rock) is none
  claim terminates

  var changes = List<Change>(), current = worn
  while suggest(current, rock) is some(change) {
    invariant current == worn.after_all(changes)

    decreases glare_of(current, rock)

    changes.push(change)
    current = current.after(change)
  }

  changes
}

// The skin that a blend ends with.
fn blended(worn: Skin, rock: Rock) -> Skin {
  claim not is_better(worn, result, rock)

  changes = blend(worn, rock)
  var current = worn
  for at, change in changes {
    invariant current == worn.after_all(changes[..at])

    current = current.after(change)
  }

  current
}

// Fits a disguise to a rock. A blend can get stuck on patches that suit another rock, so this also
// tries starting over.
pub fn sketch(draft: Skin, rock: Rock) -> Skin {
  claim not is_better(draft, result, rock)

  reworked = blended(draft, rock)
  fresh = blended(Skin {}, rock)
  if glare_of(fresh, rock) < glare_of(reworked, rock) { fresh } else { reworked }
}
