import icons { Icon }
import ./dive { round_count }
import ./game
import ./motion
import ./round { Round }

pub view TopBar(on.help) {
  <header>
    <h1>"The " <em>"Odd"</em> " Basket Star"</h1>
    <Progress/>
    <div class="tools">
      <button
        class="ghost icon"
        aria-label="Still the water"
        data-tip="Still the water"
        aria-pressed={motion.is_still}
        on.click={motion.toggle()}
      >
        <Icon name={if motion.is_still { icons.play } else { icons.pause }}/>
      </button>
      <button
        class="ghost icon"
        aria-label="How to play"
        data-tip="How to play"
        on.click={on.help()}
      >
        <Icon name={icons.circle_question_mark}/>
      </button>
    </div>
  </header>
}

view Progress() {
  live rounds = game.progress.rounds()

  <div class="progress">
    <p class="place"><b>{game.current.tank.title}</b> " · Round {@rounds.size} of {round_count}"</p>
    <div class="track" aria-hidden="true">
      for i in 0..round_count { <i class="step {outcome(@rounds.get(i))}"></i> }
    </div>
    <p class="score"><i class="pearl"></i>{game.progress.pearls().with_noun("pearl", "pearls")}</p>
  </div>
}

fn outcome(round: Round?) -> Literal {
  played = round else return "ahead"
  if played.is_won { "won" } else if played.is_over() { "missed" } else { "now" }
}
