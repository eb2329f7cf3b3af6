// The groupers: where they patrol, and how much it takes to catch their eye.
import ./places { Place }

const ticks_per_rock = 4

// The groupers' rounds together repeat after this many ticks.
pub const cycle = 480

pub const sight_range = 2
pub type Distance = Int where 0 <= it <= sight_range

// Swimming draws as much attention as this many edges.
pub const movement_glare = 20

// Each goes clockwise around a rectangle of rocks forever, so players can learn their rounds.
pub table Grouper | title: Str | north_west: Place | south_east: Place {
  mabel           | "Mabel"    | 12                | 54
  bruno           | "Bruno"    | 15                | 56
  olga            | "Olga"     | 28                | 59
}

pub fn Grouper.place(self, now: Size) -> Place {
  across = places.column(@south_east) - places.column(@north_west)
  down = places.row(@south_east) - places.row(@north_west)
  done = now / ticks_per_rock % (2 * (across + down))

  // The second half of the round mirrors the first.
  half = done % (across + down)
  offset = min(half, across) + max(half - across, 0) * places.columns
  if done == half { @north_west + offset } else { @south_east - offset }
}

pub fn Grouper.next_place(self, now: Size) -> Place { @place(now + ticks_per_rock) }

pub data Watcher { grouper: Grouper, distance: Distance }

// The nearest grouper that can see a rock. It's the only one whose opinion counts.
pub fn watcher(place: Place, now: Size) -> Watcher? {
  // **Who watches.** A rock is watched exactly when it isn't the den and a grouper is within two
  // rocks of it, and no grouper is nearer than the one that watches.
  claim (result is not none)
    == (place != places.den and any each: Grouper { places.distance(each.place(now), place) <= 2 })
  claim if result is some(it) {
    it.distance == places.distance(it.grouper.place(now), place)
      and every each: Grouper { it.distance <= places.distance(each.place(now), place) }
  }

  if place == places.den { return none }
  grouper = try Grouper.all.min_by(each => places.distance(each.place(now), place))
  Watcher { grouper, distance: try Distance.of(places.distance(grouper.place(now), place)) }
}

// **The rounds repeat.** A cycle later, a rock is watched from just as far.
pub proof fn watching_repeats(place: Place, now: Size, later: Size) {
  require later == now + cycle

  claim watcher(place, later)?.distance == watcher(place, now)?.distance

  prove every each: Grouper { each.place(later) == each.place(now) } by { cases each }
}

// **No blind spots.** Every rock but the den is watched within the first 48 ticks, which is the
// longest round. The build works this out.
claim has_no_blind_spots

const has_no_blind_spots: Bool = List
  .filled_by(places.count, at => places.first + at)
  .all(place => place == places.den or is_ever_watched(place))

fn is_ever_watched(place: Place) -> Bool {
  List.filled_by(48, now => watcher(place, now)).any(it => it is not none)
}

// How many edges a grouper overlooks.
pub table tolerance(distance: Distance) -> Size {
  0    => 6
  1    => 14
  else => 22
}

// How much a grouper's suspicion grows in one tick.
pub fn suspicion(glare: Size, has_moved: Bool, distance: Distance) -> Int {
  claim result >= 0

  max(glare + (if has_moved { movement_glare } else { 0 }) - tolerance(distance), 0)
}

// A better match, keeping still and keeping away can only help.
pub proof fn care_never_hurts(
  glare: u8,
  less_glare: u8,
  has_moved: Bool,
  near: Distance,
  far: Distance,
) {
  require less_glare <= glare, near <= far

  claim suspicion(less_glare, has_moved, far) <= suspicion(glare, has_moved, near)
  claim suspicion(glare, false, near) <= suspicion(glare, has_moved, near)
}
