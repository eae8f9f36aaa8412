// Where things are in the window.
import test_tabs { BoundingBox }
import ./opening { WindowSize }

pub fn is_in_view(box: BoundingBox, window: WindowSize) -> Bool {
  0.0 <= box.x <= F64(window.0) - box.width and 0.0 <= box.y <= F64(window.1) - box.height
}

// Whether any of these boxes covers part of another.
pub fn any_overlap(boxes: [BoundingBox]) -> Bool {
  for i, box in boxes {
    if boxes[..i].any(other => other.overlaps(box)) { return true }
  }

  false
}

// Whether these circles, which are all of one size, overlap by no more than a pixel.
pub fn are_apart(circles: [BoundingBox]) -> Bool {
  for i, one in circles {
    if circles[..i].any(other => (one.x - other.x).hypot(one.y - other.y) < one.width - 1.0) {
      return false
    }
  }

  true
}
