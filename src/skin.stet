// An octopus's skin: a small grid of cells, painted by a short stack of rectangles.

pub const width = 8
pub const height = 6
pub const cell_count = width * height
pub const max_patches = 5

pub type X = Int where 0 <= it < width
pub type Y = Int where 0 <= it < height

// A position in the stack. A patch in a higher slot covers one in a lower slot.
pub type Slot = Int where 0 <= it < max_patches

// Skin that no patch covers is pink, which no rock is.
pub type Color = sand | slate | moss | coral | chalk | plum | pink

// Stripes are one cell thick, and begin with the first color at the patch's top or left.
pub type Fill = solid(Color) | rows(Color, Color) | columns(Color, Color)

// The cells from one corner to the other, including both.
pub data Area { left: X, top: Y, right: X, bottom: Y } where left <= right and top <= bottom

pub const whole: Area = Area { left: 0, top: 0, right: width - 1, bottom: height - 1 }

pub data Patch { area: Area, fill: Fill }

// Sets one slot, or empties it.
pub data Change { slot: Slot, patch: Patch? }

// What's on the skin, and equally a disguise that's kept for later. It has no room for a rectangle
// beyond the skin's limit.
pub data Skin { slots: [Patch?; max_patches] = [none; max_patches] }

// The color of each cell, a row at a time.
pub type Picture = [Color; cell_count]

pub fn Area.has(self, x: X, y: Y) -> Bool { @left <= x <= @right and @top <= y <= @bottom }

fn Patch.color_at(self, x: X, y: Y) -> Color {
  match @fill {
    :solid(color) => color
    :rows(first, second) => if (y - @area.top) % 2 == 0 { first } else { second }
    :columns(first, second) => if (x - @area.left) % 2 == 0 { first } else { second }
  }
}

pub fn Skin.color_at(self, x: X, y: Y) -> Color {
  claim @shows(x, y, result)

  for slot in reverse 0..max_patches {
    if @slots[slot] is some(patch) and patch.area.has(x, y) { return patch.color_at(x, y) }
  }

  :pink
}

pub fn Skin.picture(self) -> Picture {
  // **Only the five slots.** Every cell of the picture that a grouper judges is what they paint.
  claim every cell in 0..cell_count { @shows(cell % width, cell / width, result[cell]) }

  var cells: Picture = [:pink; cell_count]
  for cell in 0..cell_count { cells[cell] = @color_at(cell % width, cell / width) }
  cells
}

// A cell has the color of the highest patch that covers it, and is pink if none does.
spec fn Skin.shows(self, x: Int, y: Int, color: Color) -> Bool {
  (color == :pink or any slot in 0..5 { covers(@slots[slot], x, y) }) and every slot in 0..5 {
    if @slots[slot] is some(patch)
        and covers(patch, x, y)
        and every above in slot + 1..5 { not covers(@slots[above], x, y) } {
      color == fill_color(patch.fill, x - patch.area.left, y - patch.area.top)
    }
  }
}

spec fn covers(slot: Patch?, x: Int, y: Int) -> Bool {
  slot is some(it) and it.area.left <= x <= it.area.right and it.area.top <= y <= it.area.bottom
}

// The color that's this far from a patch's top left corner.
spec fn fill_color(fill: Fill, across: Int, down: Int) -> Color {
  match fill {
    :solid(color) => color
    :rows(even, odd) => if down % 2 == 1 { odd } else { even }
    :columns(even, odd) => if across % 2 == 1 { odd } else { even }
  }
}

pub fn Skin.patch_count(self) -> Size {
  // **The limit.** No skin or disguise has more than five rectangles.
  claim result <= 5

  @slots.count(slot => slot is not none)
}

pub fn Skin.after(self, change: Change) -> Skin {
  claim result.slots[change.slot] == change.patch
  claim every slot: Slot { slot == change.slot or result.slots[slot] == @slots[slot] }

  var changed = self
  changed.slots[change.slot] = change.patch
  changed
}

pub spec fn Skin.after_all(self, changes: [Change]) -> Skin {
  last = changes.last() else return self
  @after_all(changes[..changes.size - 1]).after(last)
}

// No two slots differ.
pub spec fn Skin.is_one_change_from(self, other: Skin) -> Bool {
  every a: Slot {
    every b: Slot {
      a == b or @slots[a] == other.slots[a] or @slots[b] == other.slots[b]
    }
  }
}
