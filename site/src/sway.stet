// How an animal twists and spreads. Each motion bends the water that the animal lies in, and never
// folds it, so limbs that are apart stay apart.
import math { tau }
import random { Rng }
import ./point { Point, mix, polar }
import ./pose { reach }

pub data Sway { phase: F64, pace: F64, twist: F64, spin: F64 }

pub fn random_sway(edit rng: Rng) -> Sway {
  Sway {
    phase: 10.0 * tau * rng.float(),
    pace: mix(0.8, 1.2, rng.float()),
    twist: mix(-0.2, 0.2, rng.float()),
    spin: mix(-0.03, 0.03, rng.float()),
  }
}

fn Sway.beat(self, seconds: F64) -> F64 { @phase + @pace * seconds }

// How far the whole animal has turned.
pub fn Sway.turn(self, seconds: F64) -> F64 { @spin * seconds }

// How tightly a tip is wound, where 1 is as it was posed. Each limb keeps its own time.
pub fn Sway.tightness(self, seconds: F64, limb: Int) -> F64 {
  1.0 + 0.07 * (1.1 * @beat(seconds) + 2.4 * F64(limb)).sin()
}

pub fn Sway.carry(self, point: Point, seconds: F64) -> Point {
  beat = @beat(seconds)
  (radius, angle) = (point.length(), point.angle())
  outward = radius / reach
  twist = (@twist + 0.22 * (0.45 * beat).sin()) * outward
  ripple = 0.04 * (6.0 * outward - 0.9 * beat).sin()

  // The frame is 8% wider than a pose, and a tip that unwinds can use 2% of that.
  spread = 0.02 * (0.6 * beat).sin() + 0.035 * (2.0 * angle + 0.5 * beat).sin()
  polar(radius * (1.0 + spread), angle + twist + ripple + @turn(seconds))
}
