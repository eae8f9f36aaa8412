import site
import widgets/tooltips
import ./game
import ./motion
import ./placard { Placard }
import ./school { School }
import ./summary { Summary }
import ./top_bar { TopBar }

const config = site.Config { base: "./" }

view Page() {
  <div class="aquarium dark in-{game.current.tank.name}" class.still={motion.is_still}>
    <TopBar/>
    if game.progress.has_surfaced {
      <main><Summary/></main>
    } else {
      <main class="tank"><School key={game.current.seed}/></main>
      <Placard/>
    }
    <tooltips.Tooltips/>
  </div>
}
