// The sign under the tank, which says what to do and how it went.
import icons { Icon }
import ./close_look
import ./dive { round_count, tank_for }
import ./game
import ./pearls { Pearls }
import ./wording { advice, headline }

fn onward_label() -> Text {
  if game.is_practicing { return "Another" }
  next = game.progress.earlier.size + 1
  if next == round_count { return "Surface" }
  if tank_for(next) == game.current.tank { "Next round" } else { "Dive deeper" }
}

// The lamp is never where the onward button was, so a double click can't spend a pearl.
pub view Placard() {
  <div class="sign-place">
    <footer class.over={game.current.is_over()}>
      <div role="status">
        <h2>{headline(game.current)}</h2>
        <p>{advice(game.current, game.puzzle)}</p>
      </div>
      if not game.current.is_over() {
        <button class="lamp" disabled={game.current.is_lamp_lit} on.click={game.play(:light_lamp)}>
          <Icon name={icons.flashlight}/>"Lamp (1 pearl)"
        </button>
      }
      <div class="corner">
        <button class="look" on.click={close_look.open()}>"Look closer"</button>
        if game.current.is_over() {
          <button class="primary" autofocus on.click={game.move_on()}>{onward_label()}</button>
        } else {
          <span class="worth">"Worth" <Pearls count={game.current.at_stake()}/></span>
        }
      </div>
    </footer>
  </div>
}
