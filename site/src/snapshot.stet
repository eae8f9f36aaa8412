// An animal as the close look has it, holding still and filling its frame.
import ./figure { ArmPaths, Figure, Line }
import ./frame { Frame }
import ./point { Point }
import ./round { Round }
import ./twig { Site }

pub type Snapshot { figure: Figure, seconds: F64, pub readonly is_straight: Bool }

// `seconds` is how long the animals have drifted. Once it's over, they're as the round began.
pub fn Snapshot.new(figure: Figure, round: Round, animal: Int, seconds: F64) -> Snapshot {
  if round.is_over() { return Snapshot { figure, seconds: 0.0, is_straight: false } }
  Snapshot { figure, seconds, is_straight: round.misses.has(animal) }
}

fn Snapshot.straightness(self) -> F64 {
  if @is_straight { 1.0 } else { 0.0 }
}

fn Snapshot.lines(self) -> List<Line> { @figure.lines(@seconds, @straightness()) }

pub fn Snapshot.paths(self) -> List<ArmPaths> { @figure.paths(@seconds, @straightness()) }

pub fn Snapshot.frame(self) -> Frame { Frame.around(@lines().flat_map(line => line.points)) }

// The twig that grows from this site, from one tip through its fork to the other.
pub fn Snapshot.twig(self, site: Site) -> List<Point> {
  [one, other] = @lines().filter(line => line.site.parent() == site) else panic("it isn't a fork")
  one.points.reversed() + other.points[1..]
}
