// What a fish makes of a skin that lies on a rock. It doesn't compare colors cell by cell, but
// looks for edges that are out of place.
import ./skin { Color, Picture, X, Y }

// The color of each cell, a row at a time. A cell is none where weed hides it, along with whatever
// skin is on it.
pub type Rock = [Color?; skin.cell_count]

// A rock that looks like the picture, with no weed on it.
pub fn uncovered(picture: Picture) -> Rock {
  var rock: Rock = [none; skin.cell_count]
  for cell, color in picture { rock[cell] = color }
  rock
}

// The side of a cell. Those just past the last column and row complete the skin's outline.
pub data Edge { x: Int, y: Int, side: Side } where 0 <= x <= skin.width and 0 <= y <= skin.height
pub type Side = left | top

pub type Flaw =
  | outline  // The skin is the wrong color where it meets open rock or weed.
  | extra    // The skin has an edge where the rock has none.
  | missing  // The rock has an edge that the skin smooths over.
  | tinted   // Both have an edge, but between different colors.

data Glimpse { skin: Color, rock: Color }

const edge_count = 2 * (skin.width + 1) * (skin.height + 1)

const all_edges: List<Edge> = List.filled_by(edge_count, i => Edge {
  x: i / 2 % (skin.width + 1),
  y: i / 2 / (skin.width + 1),
  side: if i % 2 == 0 { :left } else { :top },
})

spec fn position(edge: Edge) -> Int {
  2 * (edge.y * (skin.width + 1) + edge.x) + if edge.side is :left { 0 } else { 1 }
}

proof fn is_listed(edge: Edge) {
  claim all_edges.has(edge)

  prove all_edges[position(edge)] == edge
}

proof fn none_is_listed_twice() {
  claim every j in 0..all_edges.size {
    every i in 0..j { all_edges[i] != all_edges[j] }
  }
}

// Returns none for a cell that's hidden, or off the skin.
inline fn glimpse(picture: Picture, rock: Rock, x: Int, y: Int) -> Glimpse? {
  cell = (try Y.of(y)) * skin.width + (try X.of(x))
  Glimpse { skin: picture[cell], rock: try rock[cell] }
}

pub inline fn flaw(picture: Picture, rock: Rock, edge: Edge) -> Flaw? {
  claim (result is not none) == stands_out(picture, rock, edge)

  here = glimpse(picture, rock, edge.x, edge.y)
  across = match edge.side {
    :left => glimpse(picture, rock, edge.x - 1, edge.y)
    :top => glimpse(picture, rock, edge.x, edge.y - 1)
  }

  match (here, across) {
    (none, none) => none
    (some(cell), none) | (none, some(cell)) => if cell.skin == cell.rock { none } else { :outline }
    (some(a), some(b)) if a.skin == a.rock and b.skin == b.rock => none
    (some(a), some(b)) => flaw_between_mismatched(a.skin != b.skin, a.rock != b.rock)
  }
}

// **Which edges.** Between two cells in view, an edge stands out if either is the wrong color, and
// the skin or the rock changes color there. With one cell in view, it does if that cell is wrong.
spec fn stands_out(picture: Picture, rock: Rock, edge: Edge) -> Bool {
  here = cell_in_view(rock, edge.x, edge.y)
  across = if edge.side is :left {
    cell_in_view(rock, edge.x - 1, edge.y)
  } else {
    cell_in_view(rock, edge.x, edge.y - 1)
  }

  is_wrong =
    (here is some(a) and rock[a] != picture[a]) or (across is some(b) and rock[b] != picture[b])
  is_smooth =
    here is some(c) and across is some(d) and picture[c] == picture[d] and rock[c] == rock[d]
  is_wrong and not is_smooth
}

spec fn cell_in_view(rock: Rock, x: Int, y: Int) -> Int? {
  if 0 <= x < 8 and 0 <= y < 6 and rock[y * 8 + x] is not none { y * 8 + x } else { none }
}

table flaw_between_mismatched(skin_has_edge: Bool, rock_has_edge: Bool) -> Flaw? {
  false | false => none
  true  | false => :extra
  false | true  => :missing
  true  | true  => :tinted
}

// The number of edges that stand out. It's the game's one measure of a match, and lower is better.
pub fn glare(picture: Picture, rock: Rock) -> Size {
  claim result <= edge_count

  // **Perfect matches.** Nothing stands out if every cell that can be seen is the rock's color.
  claim if is_perfect(picture, rock) { result == 0 }

  all_edges.count(edge => flaw(picture, rock, edge) is not none)
}

pub spec fn is_perfect(picture: Picture, rock: Rock) -> Bool {
  every cell in 0..skin.cell_count { rock[cell] is none or rock[cell] == picture[cell] }
}

pub fn flawed_edges(picture: Picture, rock: Rock) -> List<Edge> {
  // **Explanations.** These are all the edges that stand out, once each, and as many as a fish
  // counts.
  claim every edge: Edge { result.has(edge) == (flaw(picture, rock, edge) is not none) }
  claim result.size == glare(picture, rock)
  claim every j in 0..result.size {
    every i in 0..j { result[i] != result[j] }
  }

  prove every edge: Edge { all_edges.has(edge) } by { is_listed(edge) }
  proof none_is_listed_twice()
  all_edges.filter(edge => flaw(picture, rock, edge) is not none)
}

// **Only what's visible.** What's under the weed makes no difference.
pub proof fn hidden_cells_are_ignored(a: Picture, b: Picture, rock: Rock) {
  require every cell in 0..skin.cell_count { rock[cell] is none or a[cell] == b[cell] }

  claim glare(a, rock) == glare(b, rock)
}

// **No free pass.** A skin with a wrong cell in view always has an edge that stands out.
pub proof fn a_visible_mismatch_shows(picture: Picture, rock: Rock) {
  require glare(picture, rock) == 0

  claim is_perfect(picture, rock)
}
