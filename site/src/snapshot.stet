// An animal as the close look has it, holding still and filling its frame.
import ./figure { ArmPaths, Figure }
import ./frame { Frame }

pub type Snapshot { figure: Figure, seconds: F64, straightness: F64, pub readonly frame: Frame }

// `seconds` is how long the animals have drifted in the tank.
pub fn Snapshot.new(figure: Figure, is_straight: Bool, seconds: F64) -> Snapshot {
  straightness = if is_straight { 1.0 } else { 0.0 }
  points = figure.lines(seconds, straightness).flat_map(line => line.points)
  Snapshot { figure, seconds, straightness, frame: Frame.around(points) }
}

pub fn Snapshot.paths(self) -> List<ArmPaths> { @figure.paths(@seconds, @straightness) }
