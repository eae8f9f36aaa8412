// Two animals of the round, large and still, to be compared limb by limb.
import browser
import page
import widgets/dialog
import ./appearance { SetAside, hue_of, ticked_limbs }
import ./figure { Figure }
import ./game
import ./sides { Side, Sides }
import ./snapshot { Snapshot }
import ./star { CurledTwig, Rings, Star }
import ./tapping { TapArea }

pub var is_open = false

pub fn open() { @is_open = true }

fn close() { @is_open = false }

// Another tab can move on, or start a dive, which may be this one again.
task close_with_round {
  restart on game.showing

  close()
}

// `seconds` is how long the animals have drifted. Keys don't leave a dialog, so `on.key` has them.
pub view CloseLook(figures: [Figure], seconds: F64, on.key: KeyEvent) {
  var sides = Sides(game.current, game.set_aside)

  fn snapshot_of(animal: Int) -> Snapshot {
    Snapshot(figures[animal], game.current, animal, seconds)
  }

  // A tooltip keeps Escape from the dialog, and the key itself can bring up another, for a button
  // that was clicked and still has the focus. So the look hears it first, unless the help is over
  // it.
  task catch_escape {
    window.on_keydown(key => {
      if key.key != "Escape" or not page.exists(".close-look:focus-within") { return }
      key.stop_propagation()
      close()
    }, capture: true)
  }

  <dialog.Dialog
    class="close-look in-{game.current.tank.name}"
    aria-label="A close look"
    on.close={close()}
    on.keydown={on.key(event)}
  >
    <TapArea
      class="bench"
      sides={@sides}
      snapshot_of={animal => snapshot_of(animal)}
      on.tap={game.tap_limb(value.animal, value.limb)}
    >
      for side in Side.all {
        animal = @sides.on(side)
        snapshot = snapshot_of(animal)
        <section class="side {side.name}" aria-label="The {side.name} side">
          <div
            class="specimen"
            class.straight={snapshot.is_straight}
            key={animal}
            style.--hue={hue_of(animal)}
          >
            <Star
              animal={animal}
              place="close"
              arms={snapshot.paths(ticked_limbs(animal, figures[animal]))}
              frame={snapshot.frame()}
              shaded={appearance.shaded_arms}
              is_paired={game.current.is_over()}
            >
              if snapshot.is_straight { <Rings count={figures[animal].rosette.rings}/> }
              if game.current.is_over() {
                <CurledTwig points={snapshot.twig(game.puzzle.twig(game.current.role(animal)))}/>
              }
            </Star>
          </div>
          <Controls side={side} animal={animal} on.choose={@sides.choose(side, value)}/>
        </section>
      }
      if not game.current.is_over() { <p class="hint">"Tap a limb to tick it off."</p> }
      <button class="back" autofocus on.click={close()}>"Back to the tank"</button>
    </TapArea>
  </dialog.Dialog>
}

view Controls(side: Side, animal: Int, on.choose: Int) {
  live can_pick = game.current.can_pick(animal)

  <div class="controls">
    <div class="number">
      <h2>"{animal + 1}"</h2>
      if @can_pick {
        <SetAside animal={animal} is_on={game.set_aside.has(animal)}/>
      }
    </div>
    if @can_pick {
      <button
        class="primary"
        on.click={
          game.play(:pick(animal))
          close()
        }
      >
        "Pick number {animal + 1}"
      </button>
    } else {
      role = game.current.role(animal)
      <p class="role {role.name}">{role.name}</p>
    }
    <div class="choices">
      for choice in 0..game.current.tank.animals {
        <button
          aria-label="Show number {choice + 1} on the {side.name} side"
          aria-pressed={choice == animal}
          on.click={on.choose(choice)}
        >
          "{choice + 1}"
        </button>
      }
    </div>
    if not game.current.is_over() {
      <button on.click={game.clear_ticks(animal)}>"Clear ticks"</button>
    }
  </div>
}
