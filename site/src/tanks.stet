// The five levels. Each is a tank in which the moved twig is one fork farther from the center.
// Where the twig `changes_arm`, counting each arm's tips finds the stranger. Elsewhere it doesn't.
pub table Tank   | title: Str       | ring: Size | animals: Size | tips: Size | changes_arm: Bool {
  tide_pool      | "Tide Pool"      | 2          | 3             | 16         | true
  kelp_forest    | "Kelp Forest"    | 3          | 4             | 19         | true
  twilight_reef  | "Twilight Reef"  | 4          | 4             | 22         | true
  midnight_slope | "Midnight Slope" | 5          | 5             | 25         | false
  abyss          | "The Abyss"      | 6          | 5             | 29         | false
}

pub proof fn harder_tanks_reach_farther(easier: Tank, harder: Tank) {
  claim if Int(easier) < Int(harder) { easier.ring < harder.ring }
}
