// What the player sees on surfacing.
import ./challenge
import ./dive { perfect_score, round_count }
import ./figure { figure_of }
import ./game
import ./motion
import ./pearls { Pearls }
import ./star { Star }
import ./tanks { Tank }

table rank(pearls: Int) -> Str {
  30      => "Keeper of the Gorgon's Head"
  24..=29 => "Deep-sea taxonomist"
  16..=23 => "Reef naturalist"
  else    => "Beachcomber"
}

pub view Summary() {
  live rounds = game.progress.rounds()
  live found = @rounds.count(round => round.is_won)

  <div class="summary">
    <LastStranger/>
    <section>
      <p class="rank">{rank(game.progress.pearls())}</p>
      <h2 tabindex="-1" autofocus>"{game.progress.pearls()} of {perfect_score} pearls"</h2>
      <p class="tally">
        "You found {@found} of {round_count} strangers. "
        "Your best dive won {game.best.with_noun("pearl", "pearls")}."
      </p>
      <ol>
        for tank in Tank.all {
          <li>
            <b>{tank.title}</b>
            for round in @rounds.filter(round => round.tank == tank) key round.seed {
              <Pearls count={round.pearls()}/>
            }
          </li>
        }
      </ol>
      <div class="row">
        <button class="primary" on.click={game.dive_again()}>"Dive again"</button>
        <button on.click={challenge.copy_link()}>"Challenge a friend"</button>
      </div>
    </section>
  </div>
}

view LastStranger() {
  var figure = figure_of(game.current, game.puzzle, game.current.stranger)
  live adrift = motion.stopwatch(not motion.is_still)

  <div class="trophy">
    <Star animal={0} arms={@figure.paths(@adrift.seconds, 0.0)}/>
  </div>
}
