test rank {
  0  => "Beachcomber"
  15 => "Beachcomber"
  16 => "Reef naturalist"
  23 => "Reef naturalist"
  24 => "Deep-sea taxonomist"
  29 => "Deep-sea taxonomist"
  30 => "Keeper of the Gorgon's Head"
}
