// The faded inks that the packet is printed in.

pub const paper = "#efe2c1"
pub const cream = "#f8efd6"
pub const night = "#2b4154"
pub const soil = "#3d2c23"
pub const black = "#241c19"
pub const red = "#ae4434"
pub const gold = "#dfb254"
pub const green = "#48664b"

// A cord is its caller's color below the soil, and turns a green of its own above it.
pub table Braid | below: Str | above: Str {
  madder        | "#c9604c"  | "#a9b56e"
  ochre         | "#dcae52"  | "#c3c67c"
  teal          | "#5fa198"  | "#6fa583"
  linen         | "#e3d3ae"  | "#c5d3a2"
  cobalt        | "#7391b8"  | "#82ab98"
  rust          | "#c9824a"  | "#98a257"
  mauve         | "#b283a0"  | "#8fb07d"
  olive         | "#9aa55d"  | "#74995c"
  salmon        | "#e09f8a"  | "#b3c48c"
}

pub fn braid_of(person: Size) -> Braid { Braid.all[person % Braid.all.size] }
