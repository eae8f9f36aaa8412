import ./helpers/tracing { narrowest_gap, traces }
import ./paths { line_through }
import ./round { puzzle_for }
import ./tanks { Tank }

test "no lines of a diagram touch, even with the twig at both sites" {
  set_time_limit(2m)
  rosette = Rosette(puzzle_for(each(Tank.all), each(0..60)))
  lines = rosette.layout.places.keys().map(site => {
    points = List.filled_by(9, i => rosette.start(site).toward(rosette.end(site), F64(i) / 8.0))
    traces(line_through(points))[0]
  })

  // The gap is in tenths, in which a line is 26 wide.
  expect narrowest_gap(lines) > 35.0
}
