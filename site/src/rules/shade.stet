import json { Json }

// There's only one batter. A shade is how long it's left to cook.
pub table Shade | label: Str | darkness: Int {
  dark          | "Dark"     | 3
  brown         | "Brown"    | 2
  golden        | "Golden"   | 1
  pale          | "Pale"     | 0
}

pub Shade is Json

pub fn Shade.is_darker_than(self, other: Shade) -> Bool { @darkness > other.darkness }

claim Shade.dark.is_darker_than(:brown)
  and Shade.brown.is_darker_than(:golden)
  and Shade.golden.is_darker_than(:pale)
