// How players write cells, patches and whole disguises. What's printed here can be typed back in.
import ./refusal
import ./skin { Area, Change, Color, Fill, Patch, Skin, Slot, X, Y }

pub fn cell_text(x: X, y: Y) -> Text { "{Char(u8('a' + x))}{y + 1}" }

fn parse_cell(word: Str) -> (X, Y)? {
  [letter, digit] = word.bytes else return none
  (try X.of(Int(letter) - 'a'), try Y.of(Int(digit) - '1'))
}

fn area_text(area: Area) -> Text {
  if area == skin.whole { return "all" }
  first = cell_text(area.left, area.top)
  last = cell_text(area.right, area.bottom)
  if first == last { first } else { "{first}:{last}" }
}

// Reads `all`, one cell, or any two opposite corners.
fn parse_area(word: Str) -> Area? {
  if word == "all" { return skin.whole }
  (first, second) = word.cut(':')
  (x1, y1) = try parse_cell(first)
  (x2, y2) = try parse_cell(second else first)
  Area { left: min(x1, x2), top: min(y1, y2), right: max(x1, x2), bottom: max(y1, y2) }
}

fn fill_text(fill: Fill) -> Text {
  match fill {
    :solid(color) => color.name
    :rows(first, second) => "{first.name}-{second.name}"
    :columns(first, second) => "{first.name}|{second.name}"
  }
}

fn parse_fill(word: Str) -> Fill? {
  if word.cut('-') is (first, some(second)) {
    return :rows(try Color.from_name(first), try Color.from_name(second))
  }

  if word.cut('|') is (first, some(second)) {
    return :columns(try Color.from_name(first), try Color.from_name(second))
  }

  :solid(try Color.from_name(word))
}

pub fn patch_text(patch: Patch) -> Text { "{area_text(patch.area)} {fill_text(patch.fill)}" }

fn parse_patch(area: Str, fill: Str) -> Patch {
  colors = Color.all.map(color => color.name).join(", ")
  Patch {
    area: parse_area(area) else fail refusal.because("An area is like b2:e4, c3 or all, in a1:h6."),
    fill: parse_fill(fill)
      else fail refusal.because("A fill is one of {colors}, or two of them joined by - or |."),
  }
}

pub fn parse_slot(word: Str) -> Slot {
  if word.parse_digits(10) is some(number) and 1 <= number <= skin.max_patches {
    return Int(number) - 1
  }

  fail refusal.because("A skin has only slots 1 to {skin.max_patches}.")
}

pub fn change_text(change: Change) -> Text {
  "{change.slot + 1} {if change.patch is some(patch) { patch_text(patch) } else { "none" }}"
}

pub fn parse_change(words: [Str]) -> Change {
  match words {
    [slot, "none"] => Change { slot: parse_slot(slot), patch: none }
    [slot, area, fill] => Change { slot: parse_slot(slot), patch: parse_patch(area, fill) }
    else => fail refusal.because("Give a slot, an area and a fill, as in 2 b2:e4 moss, or 2 none.")
  }
}

// Lists every slot, so that the text replaces the whole of whatever disguise it's applied to.
pub fn skin_text(disguise: Skin) -> Text {
  List
    .filled_by(skin.max_patches, slot => change_text(Change { slot, patch: disguise.slots[slot] }))
    .join(", ")
}

// Reads changes that have commas between them, and makes them to `start`.
pub fn parse_skin(text: Str, start: Skin = Skin {}) -> Skin {
  var disguise = start
  for part in text.split(',') { disguise = disguise.after(parse_change(part.words().list())) }
  disguise
}
