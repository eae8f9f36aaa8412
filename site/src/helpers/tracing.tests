// Reads a drawing back as a player would, from nothing but where its lines meet.
import ../point { Point }
import ./spelling { spelled_tips }

pub type Trace = List<Point>

// The separate lines in a path such as "M 0,0 5,5M 5,5 9,0".
pub fn traces(path: Str) -> List<Trace> {
  path.split('M')
    .list()[1..]
    .map(line => line.trim().split(' ').list().map(pair => read_point(pair)))
}

fn read_point(pair: Str) -> Point {
  numbers = pair.split(',').list().map(number => number.to_float() else panic("not a number"))
  Point { x: numbers[0], y: numbers[1] }
}

pub fn far_end(line: Trace) -> Point { line[line.size - 1] }

// The pattern of each arm that these lines draw, in the form that `spellings` gives.
pub fn traced_arms(lines: [Trace]) -> List<Text> {
  lines.filter(line => is_trunk(line, lines)).map(root => traced_limb(root, lines)).sorted()
}

pub fn tips(lines: [Trace]) -> List<Int> { spelled_tips(traced_arms(lines)) }

fn is_trunk(line: Trace, lines: [Trace]) -> Bool {
  not lines.any(other => far_end(other) == line[0])
}

fn traced_limb(line: Trace, lines: [Trace]) -> Text {
  branches = lines.filter(other => other[0] == far_end(line))
  if branches.is_empty() { return "." }
  "({branches.map(branch => traced_limb(branch, lines)).sorted().join("")})"
}

// How near any two lines come to each other, apart from at a fork that they share.
pub fn narrowest_gap(lines: [Trace]) -> F64 {
  var gap = F64.infinity()
  for i, line in lines {
    for other in lines[..i] {
      forks = [line[0], far_end(line)].filter(end => end == other[0] or end == far_end(other))
      gap = min(gap, min(gap_from(line, other, forks), gap_from(other, line, forks)))
    }
  }

  gap
}

// How near any line but a trunk comes to the body, whose edge is 118 from the center.
pub fn gap_to_body(lines: [Trace]) -> F64 {
  var gap = F64.infinity()
  for line in lines.filter(line => not is_trunk(line, lines)) {
    for point in line { gap = min(gap, point.length() - 118.0) }
  }

  gap
}

fn gap_from(line: Trace, other: Trace, forks: [Point]) -> F64 {
  var gap = F64.infinity()
  for point in line {
    if point.length() < 120.0 or forks.any(fork => (fork - point).length() < 120.0) { continue }
    for i in 1..other.size { gap = min(gap, distance_to(point, other[i - 1], other[i])) }
  }

  gap
}

fn distance_to(point: Point, from: Point, to: Point) -> F64 {
  (offset, along) = (point - from, to - from)
  share = (offset.x * along.x + offset.y * along.y) / max(along.length().powi(2), 0.01)
  (offset - along * share.clamp(0.0, 1.0)).length()
}
