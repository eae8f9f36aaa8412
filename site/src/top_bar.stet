import icons { Icon }
import ./dive { round_count }
import ./game
import ./motion
import ./round { Round }
import ./tank_picker { TankPicker }

pub view TopBar(on.help) {
  var is_picking_tank = false

  <header>
    <h1>"The " <em>"Odd"</em> " Basket Star"</h1>
    if game.is_practicing { <PracticeNotice/> } else { <Progress/> }
    <div class="tools">
      <button class="ghost" on.click={@is_picking_tank = true}>"Practice"</button>
      <button
        class="ghost icon"
        aria-label="Still the water"
        data-tip="Still the water"
        aria-pressed={motion.is_still}
        on.click={motion.toggle()}
      >
        <Icon name={if motion.is_still { icons.play } else { icons.pause }}/>
      </button>
      <button
        class="ghost icon"
        aria-label="How to play"
        data-tip="How to play"
        on.click={on.help()}
      >
        <Icon name={icons.circle_question_mark}/>
      </button>
    </div>
  </header>
  if @is_picking_tank { <TankPicker on.close={@is_picking_tank = false}/> }
}

view PracticeNotice() {
  <div class="progress">
    <p class="place"><b>{game.current.tank.title}</b> " · Practice"</p>
    <button class="link" on.click={game.end_practice()}>"Back to the dive"</button>
  </div>
}

view Progress() {
  live rounds = game.progress.rounds()

  <div class="progress">
    <p class="place">
      if game.progress.has_surfaced {
        <b>"Back at the surface"</b>
      } else {
        <b>{game.current.tank.title}</b> " · Round {@rounds.size} of {round_count}"
      }
    </p>
    <div class="track" aria-hidden="true">
      for i in 0..round_count { <i class="step {outcome(@rounds.get(i))}"></i> }
    </div>
    <p class="score"><i class="pearl"></i>{game.progress.pearls().with_noun("pearl", "pearls")}</p>
  </div>
}

fn outcome(round: Round?) -> Literal {
  played = round else return "ahead"
  if played.is_won { "won" } else if played.is_over() { "missed" } else { "now" }
}
