// How a tap in the close look comes to a limb.
//
// A tap by a mouse, a finger or a pen ends in a click, and the area hears each click before any
// button in it does. If the click means a limb, the area keeps it and reports that limb. Otherwise
// it goes on to its button.
//
// A mouse's click is where the mouse is. But a browser aims a finger's events at any button that's
// near, and moves its click there too. So the area notes where a finger or a pen comes down, and a
// limb that's in reach of that spot comes first, unless the spot is on a button.
import browser
import page
import ./point { Point }
import ./sides { Side, Sides }
import ./snapshot { Snapshot }
import ./twig { Site }

// How near to a limb a tap has to be, in pixels.
const tap_reach = 20.0

pub data Tap { animal: Int, limb: Site }

// The children draw the two sides. Only their buttons may take the pointer's events, so that any
// other click is on the area itself.
pub view TapArea(
  sides: Sides,
  snapshot_of: fn(Int) -> Snapshot,
  children: view(),
  on.tap: Tap,
  ...div,
) {
  // What a finger or a pen has come down on, until its click or the next press.
  var touched: Tap? = none

  // A tap just outside an animal's frame can be near its limbs, so this looks at both sides.
  fn tap_at(x: F64, y: F64) -> Tap? {
    candidates = Side.all.map(side => {
      animal = sides.on(side)
      box = page.rect(".side.{side.name} .star") else panic("both sides are drawn")
      (limb, gap) = snapshot_of(animal).nearest_limb(Point { x, y }, box)
      (Tap { animal, limb }, gap)
    })

    (tap, gap) = if candidates[0].1 <= candidates[1].1 { candidates[0] } else { candidates[1] }
    if gap <= tap_reach { tap } else { none }
  }

  fn note_press(press: PointerEvent) {
    is_free_touch = (press.touch or press.pen)
      and document.element_from_point(press.client_x, press.client_y)?.closest("button") is none
    @touched = if is_free_touch { tap_at(press.client_x, press.client_y) } else { none }
  }

  // A click that a key makes has a `detail` of 0, and has nothing to do with an earlier touch.
  fn meaning_of(click: browser.PointerEvent) -> Tap? {
    if @touched.take() is some(tap) and click.detail != 0 { return tap }
    is_off_buttons = click.event_phase == click.at_target
    if is_off_buttons { tap_at(click.client_x, click.client_y) } else { none }
  }

  fn catch_clicks(area: HTMLElement) {
    area.on_click(click => {
      tap = meaning_of(click) else return
      click.stop_propagation()
      on.tap(tap)
    }, capture: true)
  }

  <div
    ...
    on.pointerdown={note_press(event)}
    // This keeps the focus off a button that the finger is only near.
    on.mousedown={if @touched is not none { event.prevent_default() }}
    on.mount={catch_clicks(element)}
  >
    children()
  </div>
}
