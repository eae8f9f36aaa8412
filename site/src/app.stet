import site
import widgets/dialog
import widgets/shortcuts
import widgets/toasts
import widgets/tooltips
import ./challenge { Invitation }
import ./close_look
import ./dive { has_no_repeats }
import ./game
import ./help { Help }
import ./keys
import ./logbook { Logbook }
import ./motion
import ./placard { Placard }
import ./practice { Practice }
import ./scenery { Scenery }
import ./school { School }
import ./summary { Summary }
import ./top_bar { TopBar }
import ./tanks { Tank }

const config = site.Config { base: "./" }

// No handler replaces a dive that's under way unless the player has said yes.
claim before Logbook.abandon_dive_for(_, _) { dialog.confirm returned true }

// No handler starts a dive that has a repeat, unless the address names that very dive.
claim before Logbook.start_dive(_, number) {
  has_no_repeats(number) or challenge.linked_dive returned some(number)
}

claim before Logbook.abandon_dive_for(_, number) { challenge.linked_dive returned some(number) }

// A logbook's methods keep the best score, and a new one would lose it. So the only one that's made
// is the slot's default.
claim never uses Logbook.new except [game.logbook]

// A new Practice would forget the last practice round, and so could repeat it.
claim never uses Practice.new except [game.practice]

claim never uses Storage.set except [
  game.play,
  game.move_on,
  game.toggle_aside,
  game.tap_limb,
  game.clear_ticks,
  game.start_dive,
  game.abandon_dive_for,
  motion.toggle,
]

view Page() {
  var listener = shortcuts.Listener()
  var shows_help = false
  live shows_summary = game.progress.has_surfaced and not game.is_practicing
  live water = if @shows_summary { Tank.tide_pool } else { game.current.tank }

  fn press(key: KeyEvent) {
    shortcut = @listener.press(key, keys.commands) else return
    if key.repeat { return }
    if close_look.is_open and shortcut is not (:still_water | :show_help) { return }
    match shortcut {
      :pick(animal) => game.play(:pick(animal))
      :light_lamp => game.play(:light_lamp)
      :look_closer => if not @shows_summary { close_look.open() }
      :move_on => game.move_on()
      :still_water => motion.toggle()
      :show_help => @shows_help = true
    }
  }

  <div
    class="aquarium dark in-{@water.name}"
    class.still={motion.is_still}
    on.keydown={press(event)}
  >
    <Scenery/>
    <TopBar on.help={@shows_help = true}/>
    if @shows_summary {
      <main><Summary/></main>
    } else {
      <main class="tank"><School key={game.showing} on.key={press(value)}/></main>
      <Placard/>
    }
    if @shows_help { <Help on.close={@shows_help = false}/> }
    <Invitation/>
    <toasts.ToastList/>
    <tooltips.Tooltips/>
  </div>
}
