// Writes the `d` of SVG paths. Coordinates are in tenths, since whole numbers are quicker to write.
import ./point { Point, mix }

pub fn tenths(value: F64) -> Int { (value * 10.0).round().to_int_clamped(-100_000, 100_000) }

pub fn line_through(points: [Point]) -> Text {
  var path = "M"
  for point in points { path.add(" {tenths(point.x)},{tenths(point.y)}") }

  path
}

// The outline of a limb that tapers along these points. Its far end is capped, to fill the crotch
// of a fork.
pub fn tapered_outline(points: [Point], start_width: F64, end_width: F64) -> Text {
  last = points.size - 1
  var outline = List.filled(2 * points.size + 1, Point {})
  for i, point in points {
    along = points[min(i + 1, last)] - points[max(i - 1, 0)]
    half_width = mix(start_width, end_width, F64(i) / F64(last)) / 2.0
    forward = along * (half_width / max(along.length(), 0.001))
    aside = Point { x: -forward.y, y: forward.x }
    outline[i] = point + aside
    outline[outline.size - 1 - i] = point - aside
    if i == last { outline[points.size] = point + forward }
  }

  line_through(outline)
}
