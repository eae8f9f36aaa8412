// The chart that ends a round, with a companion's arms above and the stranger's below.
import ./pairing { Half, Pair, pair_arms }
import ./puzzle { Puzzle, Role }

pub view Comparison(puzzle: Puzzle) {
  <section class="comparison" aria-label="The arms, paired">
    <div class="sides" aria-hidden="true"><span>"Companions"</span><span>"Stranger"</span></div>
    for pair in pair_arms(puzzle) {
      <ArmPair pair={pair} is_changed={puzzle.changes(pair.arm)}/>
    }
  </section>
}

fn describe(pair: Pair) -> Str {
  match (pair.companion.twig.is_empty(), pair.stranger.twig.is_empty()) {
    (true, true) => "This arm is the same in the companions and the stranger"
    (false, true) => "The stranger has lost the twig from this arm"
    (true, false) => "The stranger has gained the twig on this arm"
    (false, false) => "The stranger has the twig elsewhere on this arm"
  }
}

view ArmPair(pair: Pair, is_changed: Bool) {
  <figure class="pair arm-{pair.arm}" class.changed={is_changed} style.flex-grow={pair.width + 1.0}>
    <span>"{pair.companion.tips} tips"</span>
    <svg viewBox="0 0 1000 1000" preserveAspectRatio="none" role="img" aria-label={describe(pair)}>
      <path class="threads" d={pair.threads}/>
      <path class="missing-twig" d={pair.missing_twig}/>
      <Arm half={pair.companion} role={:companion}/>
      <Arm half={pair.stranger} role={:stranger}/>
    </svg>
    <span>"{pair.stranger.tips} tips"</span>
  </figure>
}

view Arm(half: Half, role: Role) {
  <g class="of-{role.name}">
    <path class="limbs" d={half.limbs}/>
    <path class="twig" d={half.twig}/>
  </g>
}
