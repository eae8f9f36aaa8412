// The animals of one round, adrift in their tank.
import ./comparison { Comparison }
import ./figure { Figure }
import ./game
import ./motion
import ./puzzle { Role }
import ./rosette { Rosette }
import ./star { LitTwig, MissingTwig, Rings, Star }

pub view School() {
  live count = game.current.tank.animals

  <div class="school of-{@count}" class.lined-up={game.current.is_over()} style.--count={@count}>
    for animal in 0..@count { <Animal animal={animal}/> }
    if game.current.is_over() { <Comparison puzzle={game.puzzle}/> }
  </div>
}

// The color of an animal depends only on its place, so it's no clue.
const hues = [32, 178, 345, 68, 300]

view Animal(animal: Int) {
  var figure = Figure(game.puzzle, game.current.role(animal), game.current.seed, animal)
  live role = game.current.role(animal)
  live is_known = not game.current.can_pick(animal)
  live adrift = motion.stopwatch(not motion.is_still and not @is_known)
  live straight = motion.straightening(@is_known)

  <div
    class="animal"
    class.stranger={@is_known and @role == :stranger}
    style.--place={animal}
    style.--zigzag={animal % 2}
    style.--hue={hues[(animal + Int(game.current.tank)) % hues.size]}
  >
    <button
      class="plain pick"
      aria-label="Basket star {animal + 1}"
      disabled={@is_known}
      on.click={game.play(:pick(animal))}
    >
      <Star
        animal={animal}
        arms={@figure.paths(@adrift.seconds, @straight.amount)}
        is_paired={game.current.is_over()}
      >
        if @straight.amount == 1.0 { <Marks rosette={@figure.rosette} role={@role}/> }
      </Star>
    </button>
    <p class="tag">
      <b>"{animal + 1}"</b>
      if @is_known { <span>{@role.name}</span> }
    </p>
  </div>
}

view Marks(rosette: Rosette, role: Role) {
  <Rings count={rosette.rings}/>
  if game.current.is_over() {
    <LitTwig points={rosette.twig(game.puzzle.twig(role))}/>
    if role == :stranger { <MissingTwig points={rosette.twig(game.puzzle.usual)}/> }
  }
}
