// Turns a pose into the paths that draw it.
import ./hatchery { arm_count }
import ./paths { line_through, tapered_outline }
import ./pose { PosedLimb }

// `skin` is an arm's outline, and `spine` has a line down the middle of each of its limbs.
pub data ArmPaths { skin: Text = "", spine: Text = "" }

pub fn arm_paths(limbs: [PosedLimb]) -> List<ArmPaths> {
  var arms = List.filled(arm_count, ArmPaths {})
  for limb in limbs {
    points = limb.curve.points()
    ring = limb.site.ring()
    end_width = if limb.curve.curl == 0.0 { girth(ring) } else { 0.5 }
    edit arm = arms[limb.site.arm]
    arm.skin.add(tapered_outline(points, girth(ring - 1) * 0.92, end_width))
    arm.spine.add(line_through(points))
  }

  arms
}

// An arm gets thinner at each fork.
fn girth(ring: Int) -> F64 { 1.6 + 5.6 * F64(0.66).powi(ring) }
