// An animal as the close look has it, holding still and filling its frame.
import page { Rect }
import ./figure { ArmPaths, Figure, Line }
import ./frame { Frame }
import ./point { Point, mix }
import ./round { Round }
import ./twig { Site }

pub type Snapshot { figure: Figure, seconds: F64, pub readonly is_straight: Bool }

// `seconds` is how long the animals have drifted. Once it's over, they're as the round began.
pub fn Snapshot.new(figure: Figure, round: Round, animal: Int, seconds: F64) -> Snapshot {
  if round.is_over() { return Snapshot { figure, seconds: 0.0, is_straight: false } }
  Snapshot { figure, seconds, is_straight: round.misses.has(animal) }
}

fn Snapshot.straightness(self) -> F64 {
  if @is_straight { 1.0 } else { 0.0 }
}

fn Snapshot.lines(self) -> List<Line> { @figure.lines(@seconds, @straightness()) }

pub fn Snapshot.paths(self, ticked: [Site]) -> List<ArmPaths> {
  @figure.paths(@seconds, @straightness(), ticked: ticked)
}

pub fn Snapshot.frame(self) -> Frame { Frame.around(@lines().flat_map(line => line.points)) }

// The twig that grows from this site, from one tip through its fork to the other.
pub fn Snapshot.twig(self, site: Site) -> List<Point> {
  [one, other] = @lines().filter(line => line.site.parent() == site) else panic("it isn't a fork")
  one.points.reversed() + other.points[1..]
}

// The limb that's nearest to a pixel when the animal is drawn in this box, and how many pixels
// away.
pub fn Snapshot.nearest_limb(self, pixel: Point, box: Rect) -> (Site, F64) {
  frame = @frame()
  point = frame.point_at(pixel, box)
  @lines()
      .map(line => (line.site, gap_to_edge(line, point) * frame.scale_in(box)))
      .min_by(((_, gap)) => gap.ordered_bits())
    else panic("an animal has limbs")
}

// This is negative for a point that's on the limb.
fn gap_to_edge(line: Line, point: Point) -> F64 {
  steps = line.points.size - 1
  var gap = F64.infinity()
  for i in 0..steps {
    (offset, along) = (point - line.points[i], line.points[i + 1] - line.points[i])
    share = (offset.dot(along) / along.dot(along)).clamp(0.0, 1.0)
    width = mix(line.start_width, line.end_width, (F64(i) + share) / F64(steps))
    gap = min(gap, (offset - along * share).length() - width / 2.0)
  }

  gap
}
