import json

const owner = Owner { seed: 420, animal: 1 }

test "a second toggle takes a mark back, and leaves other animals and rounds alone" {
  var marks = Marks()
  for one in [owner, Owner { seed: 420, animal: 0 }, Owner { seed: 421, animal: 1 }, owner] {
    toggle(edit marks, one)
  }

  expect [420, 421, 422].map(seed => set_aside_in(marks, seed)) == [[0], [1], []]
}

// Stored marks have to go on meaning the same animals.
test "marks are read and written as they always were" {
  text = `[{"seed":420,"animal":1}]`
  expect json.decode<Marks>(text) == [owner] and json.encode<Marks>([owner]) == text
}
