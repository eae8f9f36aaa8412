// Sets each arm of a companion tip to tip with the same arm of the stranger, as if in a mirror. A
// pair fills a square of 100, with the companion growing down and the stranger growing up.
import ./branching { Limb }
import ./layout { Layout, ring_count, with_both_twigs }
import ./paths { line_through }
import ./point { Point }
import ./puzzle { Puzzle, Role }
import ./twig { Site, is_tip_at }

// The texts are SVG paths, which are empty where there's nothing to draw.
pub data Half { tips: Int, limbs: Text, twig: Text }

pub data Pair {
  key arm: Size,
  width: F64,
  companion: Half,
  stranger: Half,
  missing_twig: Text,
  threads: Text,
}

data Mirror { arm: Size, layout: Layout, rings: Int }

pub fn pair_arms(puzzle: Puzzle) -> List<Pair> {
  var pairs = List<Pair>()
  for arm, limb in with_both_twigs(puzzle) {
    var layout = Layout {}
    layout.add(limb, Site { arm, route: [] }, _ => 1.0)
    mirror = Mirror { arm, layout, rings: ring_count(puzzle) }
    pairs.push(Pair {
      arm,
      width: mirror.layout.width,
      companion: mirror.half(puzzle, :companion),
      stranger: mirror.half(puzzle, :stranger),
      missing_twig: mirror.fork(puzzle.usual, :stranger),
      threads: mirror.threads(puzzle),
    })
  }

  pairs
}

fn Mirror.half(self, puzzle: Puzzle, role: Role) -> Half {
  root = Site { arm: @arm, route: [] }
  trunk = line_through([@point(root, 0, role), @end(root, role)])
  Half {
    tips: puzzle.arms(role)[@arm].tips(),
    limbs: trunk + @forks(puzzle.stem[@arm], root, role),
    twig: @fork(puzzle.twig(role), role),
  }
}

fn Mirror.forks(self, limb: Limb, site: Site, role: Role) -> Text {
  :fork(left, right) = limb else return ""
  @fork(site, role) + @forks(left, site.then(:left), role) + @forks(right, site.then(:right), role)
}

// The two limbs that leave a site, if it's on this arm.
fn Mirror.fork(self, site: Site, role: Role) -> Text {
  if site.arm != @arm { return "" }
  ends = [site.then(:left), site.then(:right)]
  ends.map(end => line_through([@end(site, role), @end(end, role)])).join("")
}

// A thread joins each tip to its partner.
fn Mirror.threads(self, puzzle: Puzzle) -> Text {
  (companion, stranger) = (puzzle.arms(:companion), puzzle.arms(:stranger))
  shared =
    @layout.places.keys().filter(site => is_tip_at(companion, site) and is_tip_at(stranger, site))
  shared.map(site => line_through([@end(site, :companion), @end(site, :stranger)])).join("")
}

fn Mirror.end(self, site: Site, role: Role) -> Point { @point(site, site.ring(), role) }

fn Mirror.point(self, site: Site, ring: Int, role: Role) -> Point {
  depth = 45.0 * F64(ring) / F64(@rings)
  Point {
    x: 100.0 * @layout.across(site) / @layout.width,
    y: if role == :companion { depth } else { 100.0 - depth },
  }
}
