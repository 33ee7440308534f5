// A club's color, for its crest. Each is dark enough to carry white letters.
pub table Color | label: Str | css: Literal {
  purple        | "Purple"   | "#5b2a86"
  red           | "Red"      | "#b3261e"
  orange        | "Orange"   | "#b4530a"
  gold          | "Gold"     | "#8a6d00"
  green         | "Green"    | "#23703c"
  teal          | "Teal"     | "#0f6f73"
  blue          | "Blue"     | "#1f5fbf"
  navy          | "Navy"     | "#243a6b"
  maroon        | "Maroon"   | "#7a1f3d"
  black         | "Black"    | "#34343c"
}
