// Grows the reef's rocks from a seed.
//
// A rock has a grain of four rectangles, most of which it shares with a neighbor, so a good
// disguise can be carried from one to the next in a few changes. On top of that it has specks, more
// of them toward the east, until there's more detail than a skin can hold.
import random { Rng }
import ./places { Place }
import ./sight { Rock }
import ./skin { Area, Change, Color, Fill, Patch, Skin }

const rock_colors: List<Color> = [:sand, :slate, :moss, :coral, :chalk, :plum]
const grain_slots = 4

pub type Reef { rocks: [Rock; places.count], grounds: [Color; places.count] }

pub fn Reef.rock(self, place: Place) -> read Rock { @rocks[place - places.first] }

// The color that lies behind the rock's markings.
pub fn Reef.ground(self, place: Place) -> Color { @grounds[place - places.first] }

data Grain { ground: Color, layers: Skin }

pub fn Reef.new(seed: Int) -> Reef {
  var rng = random.new(seed), grains = List<Grain>()
  for at in 0..places.count {
    has_west = at % places.columns > 0
    has_north = at >= places.columns
    grain = if has_west and (not has_north or rng.chance(0.7)) {
      vary(grains[at - 1], edit rng)
    } else if has_north {
      vary(grains[at - places.columns], edit rng)
    } else {
      first_grain(edit rng)
    }

    grains.push(grain)
  }

  var reef = Reef { rocks: [[none; skin.cell_count]; places.count], grounds: [:sand; places.count] }
  for at, grain in grains {
    reef.rocks[at] = weather(grain, at % places.columns / 2, edit rng)
    reef.grounds[at] = grain.ground
  }

  reef
}

fn first_grain(edit rng: Rng) -> Grain {
  var grain = Grain { ground: :sand, layers: Skin {} }
  for slot in 1..grain_slots { grain.layers.slots[slot] = marking(grain.ground, edit rng) }
  grain
}

// Redraws one marking, and sometimes the ground too.
fn vary(take grain: Grain, edit rng: Rng) -> Grain {
  if rng.chance(0.3) { grain.ground = color_other_than(grain.ground, edit rng) }
  grain.layers.slots[rng.between(1, grain_slots - 1)] = marking(grain.ground, edit rng)
  grain
}

fn marking(ground: Color, edit rng: Rng) -> Patch {
  color = color_other_than(ground, edit rng)
  fill: Fill = match rng.below(6) {
    0 => :rows(color, color_other_than(color, edit rng))
    1 => :columns(color, color_other_than(color, edit rng))
    else => :solid(color)
  }

  Patch { area: area_of_size(rng.between(3, 5), rng.between(2, 4), edit rng), fill }
}

fn area_of_size(width: Int, height: Int, edit rng: Rng) -> Area {
  left = rng.between(0, skin.width - width)
  top = rng.between(0, skin.height - height)
  Area { left, top, right: left + width - 1, bottom: top + height - 1 }
}

fn color_other_than(color: Color, edit rng: Rng) -> Color {
  rng.choice(rock_colors.filter(other => other != color)) else panic("there are several colors")
}

// Adds specks, and on some rocks a frond of weed that grows up from the bottom.
fn weather(grain: Grain, speck_count: Int, edit rng: Rng) -> Rock {
  ground = Change { slot: 0, patch: Patch { area: skin.whole, fill: :solid(grain.ground) } }
  var picture = grain.layers.after(ground).picture()
  for _ in 0..speck_count {
    cell = rng.below(skin.cell_count)
    picture[cell] = color_other_than(picture[cell], edit rng)
  }

  var rock: Rock = sight.uncovered(picture)
  if rng.chance(0.4) {
    x = rng.below(skin.width)
    for y in rng.between(1, 3)..skin.height { rock[y * skin.width + x] = none }
  }

  rock
}
