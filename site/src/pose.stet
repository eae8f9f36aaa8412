// Grows a pattern into a pose, with its own order, length and curl for every limb. Two limbs that
// touched would look like a fork, so each one is placed only where there's clear water.
import math { tau }
import random { Rng }
import ./branching { Limb, total_tips }
import ./curve { Curve }
import ./point { Point, mix, polar }
import ./twig { Site, Turn, forks_lead_to_limb, has_limb, limb_at }

// Every pose is scaled to reach this far from its center.
pub const reach = 100.0

const clearance = 9.0
const shortest_limb = 14.0
const shortest_trunk = 19.0  // The body covers the start of an arm.
const tries_per_limb = 30

// The body is drawn 11.8 from the center, and the rest leaves a tip room to sway and unwind.
const body_room = 18.0

pub data PosedLimb { site: Site, curve: Curve }

// A limb that's waiting to be placed. It turns off from `heading` to the left or the right, as
// `hand` is -1 or 1, and aims for its own wedge of the water.
data Bud { limb: Limb, site: Site, start: Point, heading: F64, hand: F64, wedge: Wedge }
data Wedge { middle: F64, width: F64 }

// The round patch that the animal grows in, and the points in it that limbs have taken.
data Water { radius: F64, taken: List<Point> = [] }

// Whether the pose has each limb of the pattern just once, and no others.
pub spec fn is_pose_of(arms: [Limb], pose: [PosedLimb]) -> Bool {
  every site: Site {
    pose.count(limb => limb.site == site) == Int(has_limb(arms, site.arm, site.route))
  }
}

pub fn strike_pose(arms: [Limb], edit rng: Rng) -> List<PosedLimb> {
  claim is_pose_of(arms, result)

  // A limb that touched the body would look like another arm, so one that's near it only leads out.
  claim every limb in result {
    every point in limb.curve.points() {
      point.length() >= 18.0 or point.length() >= limb.curve.start.length()
    }
  }

  var radius = 58.0 + 2.0 * F64(total_tips(arms))
  loop {
    if grow(arms, radius, edit rng) is some(limbs) {
      pose = scaled(limbs, reach / radius)
      if pose.all(limb => keeps_off_body(limb.curve)) { return pose }
    }

    // A limb was boxed in, or turned back to the body, so start again with more room.
    radius += 0.5
  }
}

fn keeps_off_body(curve: Curve) -> Bool {
  curve.points().all(point => point.length() >= body_room or point.length() >= curve.start.length())
}

fn scaled(take limbs: List<PosedLimb>, scale: F64) -> List<PosedLimb> {
  claim result.size == limbs.size and every i, limb in result { limb.site == limbs[i].site }

  for edit limb in limbs {
    limb.curve.start *= scale
    limb.curve.length *= scale
  }

  limbs
}

// The limbs that carry the most go first, and the tips fill whatever room is left.
fn grow(arms: [Limb], radius: F64, edit rng: Rng) -> List<PosedLimb>? {
  claim if result is some(pose) { is_pose_of(arms, pose) }

  var water = Water { radius }, buds = arm_buds(arms, edit rng), limbs = List<PosedLimb>()
  proof trunks_will_grow_all(arms, buds)
  loop {
    invariant every bud in buds { is_part_of(arms, bud) }
    invariant every site: Site {
      limbs.count(limb => limb.site == site) + buds.count(bud => will_grow(arms, bud, site))
        == Int(has_limb(arms, site.arm, site.route))
    }

    buds.sort_by(bud => (bud.limb.tips(), bud.site.ring()))
    bud = buds.pop() else return limbs
    curve = try best_curve(bud, water, edit rng)
    water.taken.extend(curve.points())
    limbs.push(PosedLimb { site: bud.site, curve })
    branches = next_buds(bud, curve, edit rng)
    proof branches_take_over(arms, bud, branches)
    buds.append(branches)
  }
}

fn arm_buds(arms: [Limb], edit rng: Rng) -> List<Bud> {
  claim every bud in result {
    bud.site.route.is_empty() and arms.get(bud.site.arm) == bud.limb
  }

  claim every arm in 0..arms.size { result.count(bud => bud.site.arm == arm) == 1 }

  var order = List.filled_by(arms.size, arm => arm)
  prove every arm in 0..arms.size { order.count(other => other == arm) == 1 } by {
    count_differs_at(order, arm, other => other == arm, _ => false)
  }

  rng.shuffle(edit order)
  prove every arm in 0..arms.size { order.count(other => other == arm) == 1 }
  var angle = rng.float() * tau, buds = List<Bud>()
  for done, arm in order {
    invariant every one in 0..arms.size {
      buds.count(bud => bud.site.arm == one) == order[..done].count(other => other == one)
    }

    width = tau * F64(arms[arm].tips() + 2) / F64(total_tips(arms) + 2 * arms.size)
    heading = angle + width / 2.0
    (site, wedge) = (Site { arm, route: [] }, Wedge { middle: heading, width })
    buds.push(Bud { limb: arms[arm], site, start: polar(8.0, heading), heading, hand: 0.0, wedge })
    angle += width
  }

  buds
}

// The two branches at the end of a limb, in a random order. They divide its wedge by their tips.
fn next_buds(parent: Bud, curve: Curve, edit rng: Rng) -> List<Bud> {
  claim are_branches_of(parent, result)

  :fork(left, right) = parent.limb else return []
  hand = either_hand(edit rng)
  [branch_bud(parent, curve, left, :left, hand), branch_bud(parent, curve, right, :right, -hand)]
}

fn branch_bud(parent: Bud, curve: Curve, limb: Limb, turn: Turn, hand: F64) -> Bud {
  width = parent.wedge.width * F64(limb.tips()) / F64(parent.limb.tips())
  middle = parent.wedge.middle + hand * (parent.wedge.width - width) / 2.0
  Bud {
    limb,
    site: parent.site.then(turn),
    start: curve.end(),
    heading: curve.end_heading(),
    hand,
    wedge: Wedge { middle, width },
  }
}

fn best_curve(bud: Bud, water: Water, edit rng: Rng) -> Curve? {
  var curves = List.filled_by(tries_per_limb, _ => random_curve(bud, water.radius, edit rng))
  curves.sort_by(curve => (-merit(curve, bud)).ordered_bits())
  curves.first_where(curve => water.has_room_for(curve))
}

fn random_curve(bud: Bud, radius: F64, edit rng: Rng) -> Curve {
  start = bud.start
  heading = bud.heading + bud.hand * mix(0.4, 0.9, rng.float())
  (bend, wave) = (mix(-0.9, 0.9, rng.float()), mix(-0.3, 0.3, rng.float()))
  if bud.limb is :tip {
    length = mix(24.0, 84.0, rng.float())
    curl = either_hand(edit rng) * (mix(2.5, 5.0, rng.float()) + length / 13.0)
    return Curve { start, heading, length, bend: bend - curl / 6.0, wave, curl }
  }

  // The limb leaves enough of the way to the rim for the forks that come after it.
  share = (radius - start.length()) / (F64(bud.limb.rings()) + 1.2)
  shortest = if bud.site.route.is_empty() { shortest_trunk } else { shortest_limb }
  length = max(shortest, share * mix(0.7, 1.35, rng.float()))
  Curve { start, heading, length, bend, wave, curl: 0.0 }
}

// A tip is best when it's long, and any other limb when it leads into the middle of its wedge.
fn merit(curve: Curve, bud: Bud) -> F64 {
  if bud.limb is :tip { return curve.length }
  ahead = curve.end() + polar(20.0, curve.end_heading())
  min((ahead.angle() - bud.wedge.middle).cos(), (bud.wedge.width / 8.0).cos())
}

fn Water.has_room_for(self, curve: Curve) -> Bool {
  nearby = @taken.filter(point => (point - curve.start).length() < curve.length + clearance)
  curve.points()[1..].all(point => {
    // Limbs have to be close at the fork that they share.
    gap = min(clearance, 0.65 * (point - curve.start).length())
    point.length() <= @radius and nearby.all(other => (other - point).length() >= gap)
  })
}

fn either_hand(edit rng: Rng) -> F64 {
  if rng.chance(0.5) { 1.0 } else { -1.0 }
}

// The rest is the proof that every limb is either placed or still to grow from just one bud.

spec fn is_part_of(arms: [Limb], bud: Bud) -> Bool {
  bud.site.arm < arms.size and limb_at(arms[bud.site.arm], bud.site.route) == bud.limb
}

// Whether the pattern has a limb at this site, which is the bud or lies beyond it.
spec fn will_grow(arms: [Limb], bud: Bud, site: Site) -> Bool {
  has_limb(arms, site.arm, site.route)
    and site.arm == bud.site.arm
    and bud.site.route.size <= site.route.size
    and site.route[..bud.site.route.size] == bud.site.route
}

spec fn are_branches_of(parent: Bud, buds: [Bud]) -> Bool {
  :fork(left, right) = parent.limb else return buds.is_empty()
  [one, other] = buds else return false
  one.limb == left
    and one.site.arm == parent.site.arm
    and one.site.route == parent.site.route + [Turn.left]
    and other.limb == right
    and other.site.arm == parent.site.arm
    and other.site.route == parent.site.route + [Turn.right]
}

proof fn trunks_will_grow_all(arms: [Limb], buds: [Bud]) {
  require every bud in buds { bud.site.route.is_empty() }
  require every arm: Size {
    arm >= arms.size or buds.count(bud => bud.site.arm == arm) == 1
  }

  claim every site: Site {
    buds.count(bud => will_grow(arms, bud, site)) == Int(has_limb(arms, site.arm, site.route))
  }
}

proof fn branches_take_over(arms: [Limb], parent: Bud, branches: [Bud]) {
  require is_part_of(arms, parent) and are_branches_of(parent, branches)
  claim every site: Site {
    Int(will_grow(arms, parent, site))
      == Int(parent.site == site) + branches.count(branch => will_grow(arms, branch, site))
  } by {
    steps = parent.site.route.size
    if has_limb(arms, site.arm, site.route) and steps < site.route.size {
      forks_lead_to_limb(arms[site.arm], site.route, steps)
    }
  }
}
