import random
import ./figure { arm_paths }
import ./pose { strike_pose }
import ./round { puzzle_for }
import ./star { Star }
import ./tanks { Tank }

fn specimen(tank: Tank, seed: Int) -> List<figure.ArmPaths> {
  var rng = random.new(seed)
  arm_paths(strike_pose(puzzle_for(tank, 1).arms(:companion), edit rng))
}

view Page() {
  <main>
    for i in 0..10 {
      <div style.--hue={i * 36}><Star animal={i} arms={specimen(Tank.all[i % 5], i)}/></div>
    }
  </main>
}
