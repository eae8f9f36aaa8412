// The round diagram that an animal straightens into. Its limbs are straight, and its forks lie on
// rings around the body.
import math { pi, tau }
import ./layout { Layout, ring_count, with_both_twigs }
import ./point { Point, polar }
import ./pose { reach }
import ./puzzle { Puzzle }
import ./twig { Site }

const body_radius = 8.0
const room_between_arms = 0.7

pub type Rosette { layout: Layout, pub readonly rings: Int }

pub fn Rosette.new(puzzle: Puzzle) -> Rosette {
  rings = ring_count(puzzle)
  var layout = Layout {}
  for arm, limb in with_both_twigs(puzzle) {
    // A tip near the center needs a wider angle to have the same room.
    layout.add(limb, Site { arm, route: [] }, ring => reach / ring_radius(ring, rings))
    layout.width += room_between_arms
  }

  Rosette { layout, rings }
}

// The inner rings are farther apart, so that a short arm isn't lost beside a long one.
pub fn ring_radius(ring: Int, rings: Int) -> F64 { reach * (F64(ring) / F64(rings)).pow(0.72) }

fn Rosette.angle(self, site: Site) -> F64 { tau * @layout.across(site) / @layout.width - pi }

pub fn Rosette.arm_angle(self, arm: Size) -> F64 { @angle(Site { arm, route: [] }) }

pub fn Rosette.end(self, site: Site) -> Point {
  polar(ring_radius(site.ring(), @rings), @angle(site))
}

pub fn Rosette.start(self, site: Site) -> Point {
  if site.parent() is some(parent) { @end(parent) } else { polar(body_radius, @angle(site)) }
}

// The V of a twig that grows from this site.
pub fn Rosette.twig(self, site: Site) -> List<Point> {
  [@end(site.then(:left)), @end(site), @end(site.then(:right))]
}
