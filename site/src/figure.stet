// One animal as it's seen, and the paths that draw it at any moment.
import random
import ./branching { Limb }
import ./hatchery { arm_count }
import ./paths { line_through, tapered_outline }
import ./pose { PosedLimb, strike_pose }
import ./sway { Sway, random_sway }

pub type Figure { limbs: List<PosedLimb>, sway: Sway }

// `skin` is an arm's outline, and `spine` has a line down the middle of each of its limbs.
pub data ArmPaths { skin: Text = "", spine: Text = "" }

pub fn Figure.new(arms: [Limb], seed: Int, animal: Int) -> Figure {
  // The round itself has used streams 0 and 1 of the seed.
  var rng = random.stream(seed, 2 + animal)
  Figure { limbs: strike_pose(arms, edit rng), sway: random_sway(edit rng) }
}

pub fn Figure.paths(self, seconds: F64) -> List<ArmPaths> {
  var arms = List.filled(arm_count, ArmPaths {})
  for i, limb in @limbs {
    points =
      limb.curve.points(@sway.tightness(seconds, i)).map(point => @sway.carry(point, seconds))
    ring = limb.site.ring()
    end_width = if limb.curve.is_tip() { 0.6 } else { girth(ring) }
    edit arm = arms[limb.site.arm]
    arm.skin.add(tapered_outline(points, girth(ring - 1) * 0.92, end_width))
    arm.spine.add(line_through(points))
  }

  arms
}

// An arm gets thinner at each fork.
fn girth(ring: Int) -> F64 { 1.6 + 5.6 * F64(0.66).powi(ring) }
