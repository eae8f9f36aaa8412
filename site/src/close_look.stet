// Two animals of the round, large and still, to be compared limb by limb.
import browser
import page
import widgets/dialog
import ./appearance { SetAside, hue_of, ticked_limbs }
import ./figure { Figure }
import ./game
import ./point { Point }
import ./sides { Hand, Sides }
import ./snapshot { Snapshot }
import ./star { CurledTwig, Rings, Star }
import ./twig { Site }

// How near to a limb a tap has to be, in pixels.
const tap_reach = 20.0

pub var is_open = false

pub fn open() { @is_open = true }

fn close() { @is_open = false }

// Another tab can move on, or start a dive, which may be this one again.
task close_with_round {
  restart on game.showing

  close()
}

// A tooltip keeps Escape from the dialog, and the key itself can bring up another, for a button
// that was clicked and still has the focus. So the look hears it first, unless the help is over it.
fn catch_escape() {
  window.on_keydown(key => {
    if key.key != "Escape" or not page.exists(".close-look:focus-within") { return }
    key.stop_propagation()
    close()
  }, capture: true)
}

// `seconds` is how long the animals have drifted. Keys don't leave a dialog, so `on.key` has them.
pub view CloseLook(figures: [Figure], seconds: F64, on.key: KeyEvent) {
  var sides = Sides(game.current, game.set_aside)

  // The animal and limb that a finger has come down on, off the buttons.
  var touched: (Int, Site)? = none

  fn snapshot_of(animal: Int) -> Snapshot {
    Snapshot(figures[animal], game.current, animal, seconds)
  }

  // A tap just outside an animal's frame can be near its limbs, so this looks at both sides.
  fn limb_at(pointer: PointerEvent) -> (Int, Site)? {
    pixel = Point { x: pointer.client_x, y: pointer.client_y }
    candidates = Hand.all.map(hand => {
      box = page.rect(".side.{hand.name} .star") else panic("both sides are drawn")
      (limb, gap) = snapshot_of(@sides.on(hand)).nearest_limb(pixel, box)
      (@sides.on(hand), limb, gap)
    })

    (animal, limb, gap) = if candidates[0].2 <= candidates[1].2 {
      candidates[0]
    } else {
      candidates[1]
    }

    if gap <= tap_reach { (animal, limb) } else { none }
  }

  // A browser aims a finger's events at any button that's near, and moves its click there too. So
  // only where it came down says what it meant.
  fn aim(pointer: PointerEvent) {
    is_free_touch = (pointer.touch or pointer.pen)
      and document.element_from_point(pointer.client_x, pointer.client_y)?.closest("button") is none
    @touched = if is_free_touch { limb_at(pointer) } else { none }
  }

  // The bench hears a click before the button does. One that a key makes has a `detail` of 0.
  fn catch_touches(bench: HTMLElement) {
    bench.on_click(click => {
      (animal, limb) = @touched.take() else return
      if click.detail == 0 { return }
      click.stop_propagation()
      game.tap_limb(animal, limb)
    }, capture: true)
  }

  <dialog.Dialog
    class="close-look in-{game.current.tank.name}"
    aria-label="A close look"
    on.close={close()}
    on.keydown={on.key(event)}
  >
    <div
      class="bench"
      on.mount={
        catch_touches(element)
        catch_escape()
      }
      on.pointerdown={aim(event)}
      // This keeps the focus off a button that the finger is only near.
      on.mousedown={if @touched is not none { event.prevent_default() }}
      on.click={
        if event.target_is_self and limb_at(event) is some((animal, limb)) {
          game.tap_limb(animal, limb)
        }
      }
    >
      for hand in Hand.all {
        animal = @sides.on(hand)
        snapshot = snapshot_of(animal)
        <section class="side {hand.name}" aria-label="The {hand.name} side">
          <div
            class="specimen"
            class.straight={snapshot.is_straight}
            key={animal}
            style.--hue={hue_of(animal)}
          >
            <Star
              animal={animal}
              place="close"
              arms={snapshot.paths(ticked_limbs(animal, figures[animal]))}
              frame={snapshot.frame()}
              shaded={appearance.shaded_arms}
              is_paired={game.current.is_over()}
            >
              if snapshot.is_straight { <Rings count={figures[animal].rosette.rings}/> }
              if game.current.is_over() {
                <CurledTwig points={snapshot.twig(game.puzzle.twig(game.current.role(animal)))}/>
              }
            </Star>
          </div>
          <Controls hand={hand} animal={animal} on.choose={@sides.choose(hand, value)}/>
        </section>
      }
      if not game.current.is_over() { <p class="hint">"Tap a limb to tick it off."</p> }
      <button class="back" autofocus on.click={close()}>"Back to the tank"</button>
    </div>
  </dialog.Dialog>
}

view Controls(hand: Hand, animal: Int, on.choose: Int) {
  live can_pick = game.current.can_pick(animal)

  <div class="controls">
    <div class="number">
      <h2>"{animal + 1}"</h2>
      if @can_pick {
        <SetAside animal={animal} is_on={game.set_aside.has(animal)}/>
      }
    </div>
    if @can_pick {
      <button
        class="primary"
        on.click={
          game.play(:pick(animal))
          close()
        }
      >
        "Pick number {animal + 1}"
      </button>
    } else {
      role = game.current.role(animal)
      <p class="role {role.name}">{role.name}</p>
    }
    <div class="choices">
      for choice in 0..game.current.tank.animals {
        <button
          aria-label="Show number {choice + 1} on the {hand.name} side"
          aria-pressed={choice == animal}
          on.click={on.choose(choice)}
        >
          "{choice + 1}"
        </button>
      }
    </div>
    if not game.current.is_over() {
      <button on.click={game.clear_ticks(animal)}>"Clear ticks"</button>
    }
  </div>
}
