// The sign under the tank, which says what to do and how it went.
import ./dive { round_count, tank_for }
import ./game
import ./round { Round }

fn headline(round: Round) -> Text {
  if round.is_won {
    return "Found it! You win {round.pearls().with_noun("pearl", "pearls")}."
  }

  if round.is_over() { return "The stranger was number {round.stranger + 1}." }
  miss = round.misses.last() else return "Which one branches differently?"
  "Number {miss + 1} is a companion. One more try."
}

fn onward_label() -> Text {
  next = game.progress.earlier.size + 1
  if next == round_count { return "Surface" }
  if tank_for(next) == game.current.tank { "Next round" } else { "Dive deeper" }
}

pub view Placard() {
  <footer>
    <div role="status">
      <h2>{headline(game.current)}</h2>
    </div>
    if game.current.is_over() {
      <button class="primary" autofocus on.click={game.move_on()}>{onward_label()}</button>
    }
  </footer>
}
