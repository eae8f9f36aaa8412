// The animals that the player has set aside. A mark says nothing but whose it is.
import ./owners { Owner }

pub type Marks = List<Owner>

pub fn toggle(edit marks: Marks, owner: Owner) {
  claim every other: Owner {
    marks.has(other) == ((old marks).has(other) != (other == owner))
  }

  if marks.has(owner) { marks.retain(other => other != owner) } else { marks.push(owner) }
}

// The animals that are set aside in the round that has this seed.
pub fn set_aside_in(marks: Marks, seed: Int) -> List<Int> {
  marks.filter(owner => owner.seed == seed).map(owner => owner.animal)
}
