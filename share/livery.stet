// The colors that an engine can be painted, by which the screens tell engines apart.
pub table Livery | label: Str        | paint: Literal {
  green          | "Brunswick green" | "#1d5138"
  apple          | "Apple green"     | "#4a7a26"
  maroon         | "Crimson lake"    | "#7a1f2b"
  blue           | "Caledonian blue" | "#1f4e8c"
  ochre          | "Ochre"           | "#8f6214"
  black          | "Lined black"     | "#2b2b2e"
}
