// The kinds of lettered rock. Each has its own initial, so that color is never the only clue.
pub table Rock | label: Str   | color: Literal | field_note: Str {
  granite      | "Granite"    | "#e5689a"      | "Pink with feldspar. It cooled slowly, miles underground."
  sandstone    | "Sandstone"  | "#e08a1e"      | "Its grains were desert dunes, long before there was ice."
  blueschist   | "Blueschist" | "#3d6fe0"      | "Old sea floor, dragged deep and squeezed until it turned blue."
  porphyry     | "Porphyry"   | "#9455c8"      | "Large crystals in a fine paste, from magma that cooled in two stages."
  jasper       | "Jasper"     | "#b92d1c"      | "Fine quartz, stained red by iron, and scratched by its journey."
}

pub fn Rock.initial(self) -> Str { @label.first_bytes(1) }
