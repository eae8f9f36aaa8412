import ../branching { Limb }
import ../puzzle { Puzzle }

// A second opinion on sameness: the pattern is spelled out, with the branches of each fork sorted.
pub fn spelled(limb: Limb) -> Text {
  :fork(left, right) = limb else return "."
  "({[spelled(left), spelled(right)].sorted().join("")})"
}

pub fn spellings(arms: [Limb]) -> List<Text> { arms.map(spelled).sorted() }

// How many tips each of these spelled arms has, with the most first.
pub fn spelled_tips(arms: [Text]) -> List<Int> {
  arms.map(arm => Int(arm.bytes.count(c => c == '.'))).sorted().reversed()
}

// A puzzle as a player remembers it: both patterns, sorted so that either could be the stranger's.
pub type Patterns = List<List<Text>>

pub fn both_patterns(puzzle: Puzzle) -> Patterns {
  [spellings(puzzle.arms(:companion)), spellings(puzzle.arms(:stranger))].sorted()
}
