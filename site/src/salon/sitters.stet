// The people in the waiting room.
import ./hairstyle { Style }

pub type Feature = lipstick | mustache | glasses | freckles

pub table Sitter | title: Str | skin: Str | shade: Str | cape: Str | feature: Feature {
  odette         | "Odette"   | "#f6c9a8" | "#dd9c7c"  | "#4a2c5a" | :lipstick
  barnaby        | "Barnaby"  | "#b97c54" | "#8f5636"  | "#23365f" | :mustache
  winifred       | "Winifred" | "#fad9c4" | "#e2a88f"  | "#6b2740" | :glasses
  imani          | "Imani"    | "#9a6240" | "#6f4027"  | "#5b3a78" | :lipstick
  pip            | "Pip"      | "#f8d0b0" | "#e0a07a"  | "#2d4a7a" | :freckles
  anselm         | "Anselm"   | "#e3b184" | "#c0855a"  | "#5e2f2a" | :mustache
  noor           | "Noor"     | "#cf9868" | "#a56d44"  | "#3b2f63" | :glasses
}

// Visits are numbered from 1, and turns from 0.
fn turn_of(visit: Int, turns: Int) -> Int { (visit.floor_mod(turns) - 1).floor_mod(turns) }

// There's one more sitter than there are styles, so a regular always comes back with different
// hair.
pub fn sitter_at(visit: Int) -> Sitter { Sitter.all[turn_of(visit, Sitter.all.size)] }

pub fn style_at(visit: Int) -> Style { Style.all[turn_of(visit, Style.all.size)] }

pub fn billing(visit: Int) -> Text {
  // Any number that's read from a saved frieze has a sitter and a style.
  claim never panics

  "{sitter_at(visit).title}, in {style_at(visit).title}"
}

expect (sitter_at(1), style_at(1)) == (Sitter.odette, Style.bell)
expect (sitter_at(8), style_at(8)) == (Sitter.odette, Style.mermaid)
