import ./branching { Limb }

// A second opinion on sameness: the pattern is spelled out, with the branches of each fork sorted.
pub fn spelled(limb: Limb) -> Text {
  :fork(left, right) = limb else return "."
  "({[spelled(left), spelled(right)].sorted().join("")})"
}

pub fn spellings(arms: [Limb]) -> List<Text> { arms.map(spelled).sorted() }
