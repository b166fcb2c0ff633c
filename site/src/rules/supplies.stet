// What's in the sewing box.

// `ground` is the color under a cloth's print.
pub table Cloth | label: Str      | ground: Literal {
  denim         | "Denim"         | "#38587f"
  gingham       | "Gingham"       | "#fdf3e7"
  midnight      | "Midnight"      | "#221d4a"
  linen         | "Linen"         | "#f8efdc"
  polka         | "Polka dots"    | "#eab040"
  quilt         | "Quilt"         | "#3f8468"
  candy         | "Candy stripes" | "#fbd9df"
  tartan        | "Tartan"        | "#8c2433"
}

pub table Thread | label: Str  | color: Literal {
  cream          | "Cream"     | "#fff6e3"
  gold           | "Gold"      | "#f7c545"
  tangerine      | "Tangerine" | "#f08a3c"
  cherry         | "Cherry"    | "#d6374a"
  rose           | "Rose"      | "#f59bb4"
  violet         | "Violet"    | "#8a63c9"
  sky            | "Sky"       | "#74bdec"
  teal           | "Teal"      | "#1b8f8f"
  leaf           | "Leaf"      | "#6fb354"
  ink            | "Ink"       | "#282640"
}

// A gauge gives the width of a pen's line, the width of a patch and the height of a letter.
pub table Gauge | label: Str | line: F64 | patch: F64 | letter: F64 {
  small         | "Small"    | 4.0       | 50.0       | 26.0
  medium        | "Medium"   | 9.0       | 96.0       | 44.0
  large         | "Large"    | 20.0      | 170.0      | 70.0
}

pub table Patch | label: Str {
  heart         | "Heart"
  star          | "Star"
  flower        | "Flower"
  balloon       | "Balloon"
  cake          | "Cake"
  moon          | "Moon"
  cloud         | "Cloud"
  sparkle       | "Sparkle"
}
