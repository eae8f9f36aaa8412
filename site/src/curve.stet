// The shape of one limb, from the fork where it starts to its own fork or tip.
import ./point { Point, polar }

// `bend` turns the limb evenly, and `wave` puts an S in it. `curl` winds up the far end, and is 0
// unless that's a tip.
pub data Curve { start: Point, heading: F64, length: F64, bend: F64, wave: F64, curl: F64 }

pub fn Curve.is_tip(self) -> Bool { @curl != 0.0 }

pub fn Curve.end_heading(self) -> F64 { @heading + @bend + @curl }

pub fn Curve.points(self, tightness: F64 = 1.0) -> List<Point> {
  // A tip's steps get shorter as they turn more sharply, which winds it like a fern.
  (steps, shrink) = if @is_tip() { (28, 0.945) } else { (7, 0.99) }
  var step = @length * (1.0 - shrink) / (1.0 - shrink.powi(steps))
  var at = @start
  var points: List<Point> = [at]
  for i in 0..steps {
    along = (F64(i) + 0.5) / F64(steps)
    turn = along * (@bend + @wave * 4.0 * (1.0 - along) + @curl * tightness * along)
    at += polar(step, @heading + turn)
    points.push(at)
    step *= shrink
  }

  points
}

pub fn Curve.end(self) -> Point { @points().last() else panic("a curve has points") }
