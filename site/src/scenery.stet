// The light, weed, rocks and marine snow behind the animals. None of it branches, so that it can't
// be taken for a part of the puzzle.
import random
import ./paths { line_through, tapered_outline }
import ./point { Point, mix }

const far_weed = weed(1, 26)
const near_weed = weed(2, 12)
const far_snow = snow(3, 110)
const near_snow = snow(4, 30)

// The blades crowd toward the sides of the tank, and are tallest there.
fn weed(seed: Int, blades: Int) -> Text {
  var rng = random.new(seed), path = ""
  for blade in 0..blades {
    inset = rng.float().powi(2) * 50.0
    root = if blade % 2 == 0 { inset } else { 160.0 - inset }
    height = mix(0.4, 1.0, rng.float()) * (64.0 - inset)
    phase = rng.float() * 6.0
    points = List.filled_by(31, i => {
      rise = height * F64(i) / 30.0
      Point { x: root + 1.5 * (phase + rise / 5.0).sin(), y: 90.0 - rise }
    })

    path.add(tapered_outline(points, 2.2, 0.1))
  }

  path
}

fn snow(seed: Int, flakes: Size) -> Text {
  var rng = random.new(seed)
  points = List.filled_by(flakes, _ => Point { x: 160.0 * rng.float(), y: 90.0 * rng.float() })
  points.map(point => line_through([point, point])).join("")
}

pub view Scenery() {
  <div class="scenery" aria-hidden="true">
    <div class="sunlight"></div>
    <svg viewBox="0 0 1600 900" preserveAspectRatio="xMinYMax slice">
      <g class="far">
        <path d={far_weed}/>
        <path d="M0 900V740Q110 690 230 750T480 785T800 800T1130 780T1400 745T1600 700V900Z"/>
      </g>
      <g class="near">
        <path d={near_weed}/>
        <path d="M0 900V815Q70 770 150 825Q230 795 300 850T800 865T1290 850Q1370 780 1460 825Q1530 770 1600 800V900Z"/>
      </g>
      <path class="snow" d={far_snow} stroke-width="2"/>
    </svg>
    <svg class="adrift" viewBox="0 0 1600 900" preserveAspectRatio="xMidYMid slice">
      <path class="snow" d={near_snow} stroke-width="4"/>
    </svg>
  </div>
}
