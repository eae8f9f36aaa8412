// Chooses a tank to practice in.
import widgets/dialog
import ./game
import ./tanks { Tank }
import ./wording { forks_out }

pub view TankPicker(on.close) {
  <dialog.Dialog class="panel" aria-label="Choose a tank" on.close={on.close()}>
    <h2>"Practice in any tank"</h2>
    <p>"Play as many rounds as you like. Their pearls don't count, and your dive will wait."</p>
    <div class="tanks">
      for tank in Tank.all {
        <button
          class="plain in-{tank.name}"
          on.click={
            game.practice_in(tank)
            on.close()
          }
        >
          <b>{tank.title}</b>
          <small>"{tank.animals} animals · {tank.tips} tips · twig {forks_out(tank.ring)}"</small>
        </button>
      }
    </div>
    <button on.click={on.close()}>"Cancel"</button>
  </dialog.Dialog>
}
