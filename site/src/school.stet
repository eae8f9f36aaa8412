// The animals of one round, adrift in their tank.
import ./appearance { SetAside, hue_of, ticked_limbs }
import ./close_look { CloseLook }
import ./comparison { Comparison }
import ./figure { Figure, figure_of }
import ./game
import ./motion
import ./puzzle { Role }
import ./rosette { Rosette }
import ./star { LitTwig, MissingTwig, Rings, Star }

// The tank waits during a close look, so that the animals are the same in both.
live is_drifting = not motion.is_still and not close_look.is_open

pub view School(on.key: KeyEvent) {
  live count = game.current.tank.animals
  var figures = List.filled_by(@count, animal => figure_of(game.current, game.puzzle, animal))

  // This keeps the same time as each animal that's still adrift.
  live adrift = motion.stopwatch(@is_drifting and not game.current.is_over())

  // The page may have been scrolled down, to the last round's chart or to the summary.
  task come_into_view {
    run while not game.current.is_over()

    Window.scroll_into_view("school")
  }

  <div
    id="school"
    class="school of-{@count}"
    class.lined-up={game.current.is_over()}
    style.--count={@count}
  >
    for animal, figure in @figures key animal { <Animal animal={animal} figure={figure}/> }
    if game.current.is_over() { <Comparison puzzle={game.puzzle}/> }
  </div>
  if close_look.is_open {
    <CloseLook figures={@figures} seconds={@adrift.seconds} on.key={on.key(value)}/>
  }
}

view Animal(animal: Int, figure: Figure) {
  live is_set_aside = game.set_aside.has(animal)
  live ticked = ticked_limbs(animal, figure)
  live role = game.current.role(animal)
  live is_known = not game.current.can_pick(animal)
  live adrift = motion.stopwatch(@is_drifting and not @is_known)
  live straight = motion.straightening(@is_known)

  <div
    class="animal"
    class.set-aside={@is_set_aside and not @is_known}
    class.stranger={@is_known and @role == :stranger}
    style.--place={animal}
    style.--zigzag={animal % 2}
    style.--hue={hue_of(animal)}
  >
    <button
      class="plain pick"
      aria-label="Basket star {animal + 1}"
      aria-disabled={@is_known}
      on.click={game.play(:pick(animal))}
    >
      <Star
        animal={animal}
        arms={figure.paths(@adrift.seconds, @straight.amount, ticked: @ticked)}
        shaded={appearance.shaded_arms}
        is_paired={game.current.is_over()}
      >
        if @straight.amount == 1.0 { <RingsAndTwigs rosette={figure.rosette} role={@role}/> }
      </Star>
    </button>
    <p class="tag">
      <b>"{animal + 1}"</b>
      if @is_known {
        <span>{@role.name}</span>
      } else {
        <SetAside animal={animal} is_on={@is_set_aside}/>
      }
    </p>
  </div>
}

view RingsAndTwigs(rosette: Rosette, role: Role) {
  <Rings count={rosette.rings}/>
  if game.current.is_over() {
    <LitTwig points={rosette.twig(game.puzzle.twig(role))}/>
    if role == :stranger { <MissingTwig points={rosette.twig(game.puzzle.usual)}/> }
  }
}
