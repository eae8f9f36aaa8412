// The drawing of one basket star. Its colors are in star.css.
import ./figure { ArmPaths }
import ./frame { Frame, roomy }
import ./paths { line_through, tenths }
import ./point { Point }
import ./rosette { ring_radius }

// The children are drawn over the animal. `place` tells two drawings of one animal apart.
pub view Star(
  animal: Int,
  arms: [ArmPaths],
  children: view(),
  is_paired: Bool = false,
  shaded: [Int] = [],
  frame: Frame = roomy,
  place: Literal = "tank",
) {
  <svg class="star" class.paired={is_paired} viewBox={frame.view_box()} aria-hidden="true">
    for i, arm in arms key i {
      <g class="arm arm-{i}" class.shaded={shaded.has(i)}>
        <radialGradient
          id="skin-{place}-{animal}-{i}"
          gradientUnits="userSpaceOnUse"
          cx="0"
          cy="0"
          r="1000"
        >
          <stop class="inner" offset="0.1"/>
          <stop class="outer" offset="0.95"/>
        </radialGradient>
        <path class="skin" d={arm.skin} fill="url(#skin-{place}-{animal}-{i})"/>
        <path class="spine" d={arm.spine}/>
      </g>
      if not arm.ticked.is_empty() { <path class="ticked" d={arm.ticked}/> }
    }
    <g class="disc">
      <circle r="112"/>
      for rib in 0..5 {
        <ellipse cx="54" rx="36" ry="15" transform="rotate({rib * 72 + animal * 25})"/>
      }
    </g>
    children()
  </svg>
}

pub view Rings(count: Int) {
  for ring in 1..=count {
    <circle class="ring" r={tenths(ring_radius(ring, count))}/>
  }
}

pub view LitTwig(points: [Point]) {
  live middle = (points[0] + points[1] + points[2]) / 3.0

  <circle
    class="halo"
    cx={tenths(@middle.x)}
    cy={tenths(@middle.y)}
    r={tenths((points[0] - @middle).length() + 7.0)}
  />
  <path class="twig" d={line_through(points)}/>
}

pub view CurledTwig(points: [Point]) {
  <path class="twig curled" d={line_through(points)}/>
}

pub view MissingTwig(points: [Point]) {
  <path class="missing-twig" d={line_through(points)}/>
}
