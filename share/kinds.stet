// The three pieces of an ad, in the order that they play.
pub table Kind | label: Str       | plural: Str {
  opening      | "Opening"        | "Openings"
  scene        | "Gameplay scene" | "Gameplay scenes"
  closing      | "Closing card"   | "Closing cards"
}
