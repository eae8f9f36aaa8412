// What the tank and the close look both draw an animal with.
import icons { Icon }
import ./figure { Figure }
import ./game
import ./twig { Site }

// The color of an animal depends only on its place, so it's no clue.
const hues = [32, 178, 345, 68, 300]

pub fn hue_of(animal: Int) -> Int { hues[(animal + Int(game.current.tank)) % hues.size] }

live is_lamp_shining = game.current.is_lamp_lit and not game.current.is_over()
pub live shaded_arms: List<Int> = if @is_lamp_shining { game.puzzle.unchanged_arms() } else { [] }

pub fn ticked_limbs(animal: Int, figure: Figure) -> List<Site> {
  figure.sites().filter(limb => game.is_ticked(animal, limb))
}

// Setting an animal aside is only a note to oneself. It's free, and the animal can still be picked.
pub view SetAside(animal: Int, is_on: Bool) {
  <button
    class="plain aside"
    aria-label="Set aside number {animal + 1}"
    aria-pressed={is_on}
    data-tip={if is_on { "Bring back" } else { "Set aside" }}
    on.click={game.toggle_aside(animal)}
  >
    <Icon name={if is_on { icons.eye_off } else { icons.eye }}/>
  </button>
}
