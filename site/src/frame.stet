// The part of the water that a drawing shows.
import page { Rect }
import ./paths { tenths }
import ./point { Point }

pub data Frame { corner: Point, size: Point }

// This has room for any animal, however it sways.
pub const roomy = Frame {
  corner: Point { x: -108.0, y: -108.0 },
  size: Point { x: 216.0, y: 216.0 },
}

// The points are on the limbs' middle lines, so this leaves room for their thickness.
const margin = Point { x: 2.0, y: 2.0 }

// The smallest frame for an animal that holds still. Its body is at the origin.
pub fn Frame.around(points: [Point]) -> Frame {
  var low = Point {}, high = Point {}
  for point in points {
    low = Point { x: min(low.x, point.x), y: min(low.y, point.y) }
    high = Point { x: max(high.x, point.x), y: max(high.y, point.y) }
  }

  Frame { corner: low - margin, size: high - low + margin * 2.0 }
}

pub fn Frame.view_box(self) -> Text {
  "{tenths(@corner.x)} {tenths(@corner.y)} {tenths(@size.x)} {tenths(@size.y)}"
}

// How many pixels a unit of the water takes, when the frame is as large as fits in this box.
pub fn Frame.scale_in(self, box: Rect) -> F64 { min(box.width / @size.x, box.height / @size.y) }

// The point of the water that's at this pixel. The frame is in the middle of its box.
pub fn Frame.point_at(self, pixel: Point, box: Rect) -> Point {
  middle = Point { x: box.x + box.width / 2.0, y: box.y + box.height / 2.0 }
  @corner + @size / 2.0 + (pixel - middle) / @scale_in(box)
}
