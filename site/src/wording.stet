// What the sign under the tank says.
import ./puzzle { Puzzle }
import ./round { Round }
import ./tanks { Tank }

pub fn headline(round: Round) -> Text {
  if round.is_won {
    return "Found it! You win {round.pearls().with_noun("pearl", "pearls")}."
  }

  if round.is_over() { return "The stranger was number {round.stranger + 1}." }
  miss = round.misses.last() else return "Which one branches differently?"
  "Number {miss + 1} is a companion. One more try."
}

pub fn advice(round: Round, puzzle: Puzzle) -> Text {
  if round.is_over() { return explanation(puzzle) }
  if round.is_lamp_lit {
    arms = if round.tank.changes_arm { "two arms that matter" } else { "one arm that matters" }
    return "The lamp shows the {arms} on each animal. Look {forks_out(puzzle.ring())}."
  }

  if round.misses.is_empty() { return briefing(round.tank) }
  "It straightens out to show the shared pattern. Which of the others doesn't match it?"
}

fn briefing(tank: Tank) -> Text {
  if tank == :tide_pool {
    return "All but one have the same forks. Length, curl, color and order don't count. Try counting the tips on each arm, then pick the stranger."
  }

  change = if tank.changes_arm {
    "to another arm"
  } else {
    "within one arm, so counting each arm's tips won't help"
  }

  "One twig has moved {change}. Look {forks_out(tank.ring)}."
}

fn explanation(puzzle: Puzzle) -> Text {
  place = if puzzle.usual.arm == puzzle.moved.arm {
    "elsewhere on the same arm"
  } else {
    "on another arm"
  }

  "Every limb has its match but the golden twig, {forks_out(puzzle.ring())}. The stranger grows it {place}."
}

pub fn forks_out(ring: Int) -> Text { "{ring} forks from the center" }
