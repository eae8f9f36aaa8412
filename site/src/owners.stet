// The player's notes are marks and ticks, and each is about one animal of one round.
import json { Json }

// One animal of the round that has this seed.
pub data Owner { seed: Int, animal: Int }
pub Owner is Json
