// A player's disguises. Working on one takes no ticks, but putting it on takes one for each patch.
import ./names { Name }
import ./notation
import ./refusal
import ./skin { Skin }

const max_disguises = 50

pub type Wardrobe { pub readonly disguises: Map<Name, Skin> = Map() }
  claim @disguises.size <= max_disguises

pub fn Wardrobe.new() -> Wardrobe { Wardrobe {} }

pub fn Wardrobe.get(self, name: Name) -> Skin {
  @disguises.get(name) else fail refusal.because("You have no disguise called {name}.")
}

// A disguise that doesn't exist yet starts out bare.
pub fn Wardrobe.get_or_bare(self, name: Name) -> Skin { @disguises.get(name) else Skin {} }

pub fn Wardrobe.put(edit self, name: Name, disguise: Skin) {
  if @disguises.size >= max_disguises and not @disguises.has(name) {
    fail refusal.because("A wardrobe holds {max_disguises} disguises. Forget one first.")
  }

  @disguises[name] = disguise
}

pub fn Wardrobe.forget(edit self, name: Name) {
  _ = @get(name)
  _ = @disguises.swap_remove(name)
}

// Lists the disguises as the commands that would make them again.
pub fn Wardrobe.design_lines(self) -> Text {
  @disguises.map((name, disguise) => design_line(name, disguise)).sorted().join("")
}

pub fn design_line(name: Name, disguise: Skin) -> Text {
  "design {name} {notation.skin_text(disguise)}\n"
}
