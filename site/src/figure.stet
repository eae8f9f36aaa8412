// One animal as it's seen, and the paths that draw it at any moment, from adrift to fully straight.
import math { pi, tau }
import random
import ./branching { share_pattern, tip_count }
import ./hatchery { arm_count, is_as_listed }
import ./paths { line_through, tapered_outline }
import ./point { Point, mix }
import ./pose { PosedLimb, is_pose_of, strike_pose }
import ./puzzle { Puzzle, Role }
import ./readback { a_pose_keeps_its_pattern, pattern_of }
import ./rosette { Rosette }
import ./round { Round, after_move }
import ./sway { Sway, random_sway }
import ./twig { Site }

pub type Figure { limbs: List<PosedLimb>, sway: Sway, pub readonly rosette: Rosette }

// One limb as it's drawn, along its middle.
pub data Line { site: Site, points: List<Point>, start_width: F64, end_width: F64 }

// `skin` outlines an arm's limbs, apart from those that are `ticked`, and `spine` has a line down
// the middle of each of them all.
pub data ArmPaths { skin: Text = "", ticked: Text = "", spine: Text = "" }

pub fn Figure.new(puzzle: Puzzle, role: Role, seed: Int, animal: Int) -> Figure {
  claim is_pose_of(puzzle.arms(role), result.limbs)

  // The round itself has used streams 0 and 1 of the seed.
  var rng = random.stream(seed, 2 + animal)
  limbs = strike_pose(puzzle.arms(role), edit rng)
  Figure { limbs, sway: random_sway(edit rng), rosette: Rosette(puzzle) }
}

// `puzzle` is the round's own, which is hatched once for all of its animals.
pub fn figure_of(round: Round, puzzle: Puzzle, animal: Int) -> Figure {
  // Just one animal is posed with another pattern, and counting tips doesn't give it away.
  claim if is_as_listed(puzzle, round.tank) {
    looks_odd(result, puzzle) == (animal == round.stranger)
      and pattern_of(result.limbs).sum(tip_count) == round.tank.tips
  }

  // The harm would be to spot the odd animal, and be told that it's a companion.
  claim if is_as_listed(puzzle, round.tank) and not round.is_over() {
    after_move(round, :pick(animal)).is_won == looks_odd(result, puzzle)
  }

  figure = Figure(puzzle, round.role(animal), round.seed, animal)
  proof if is_as_listed(puzzle, round.tank) {
    a_pose_keeps_its_pattern(puzzle.arms(round.role(animal)), figure.limbs)
  }

  figure
}

spec fn looks_odd(figure: Figure, puzzle: Puzzle) -> Bool {
  not share_pattern(puzzle.arms(:companion), pattern_of(figure.limbs))
}

// `straightness` goes from 0, for the pose, to 1, for the diagram.
pub fn Figure.lines(self, seconds: F64, straightness: F64) -> List<Line> {
  var lines = List<Line>()
  for i, limb in @limbs {
    tightness = @sway.tightness(seconds, i) * (1.0 - straightness).powi(3)
    var points = limb.curve.points(tightness).map(point => @sway.carry(point, seconds))
    if straightness > 0.0 { @straighten(edit points, limb, seconds, straightness) }
    (start_width, end_width) = widths(limb, straightness)
    lines.push(Line { site: limb.site, points, start_width, end_width })
  }

  lines
}

pub fn Figure.sites(self) -> List<Site> { @limbs.map(limb => limb.site) }

pub fn Figure.paths(self, seconds: F64, straightness: F64, ticked: [Site] = []) -> List<ArmPaths> {
  var arms = List.filled(arm_count, ArmPaths {})
  for line in @lines(seconds, straightness) {
    edit arm = arms[line.site.arm]
    edit outline = if ticked.has(line.site) { arm.ticked } else { arm.skin }
    outline.add(tapered_outline(line.points, line.start_width, line.end_width))
    arm.spine.add(line_through(line.points))
  }

  arms
}

// An arm swings round the body as it straightens. If each point took the direct way to its place,
// the animal would collapse through its own center.
fn Figure.straighten(self, edit points: [Point], limb: PosedLimb, seconds: F64, share: F64) {
  swing = @swing(limb.site.arm, seconds)
  start = @rosette.start(limb.site).rotated(-swing)
  end = @rosette.end(limb.site).rotated(-swing)
  for i in 0..points.size {
    target = start.toward(end, F64(i) / F64(points.size - 1))
    points[i] = points[i].toward(target, share).rotated(swing * share)
  }
}

// The shortest turn that takes an arm from where it has drifted to its place in the diagram.
fn Figure.swing(self, arm: Size, seconds: F64) -> F64 {
  trunk = @limbs.first_where(limb => limb.site.arm == arm and limb.site.route.is_empty())
    else panic("every arm has a trunk")
  turn = @rosette.arm_angle(arm) - trunk.curve.heading - @sway.turn(seconds)
  (turn + pi).floor_mod(tau) - pi
}

// A living limb tapers, and a line in a diagram doesn't.
fn widths(limb: PosedLimb, straightness: F64) -> (F64, F64) {
  line_width = 2.6
  start = girth(limb.site.ring() - 1) * 0.92
  end = if limb.curve.is_tip() { 0.6 } else { girth(limb.site.ring()) }
  (mix(start, line_width, straightness), mix(end, line_width, straightness))
}

fn girth(ring: Int) -> F64 { 1.6 + 5.6 * F64(0.66).powi(ring) }
