// The drawing of one basket star. Its colors are in star.css.
import ./figure { ArmPaths }

pub view Star(animal: Int, arms: [ArmPaths]) {
  <svg class="star" viewBox="-1080 -1080 2160 2160" aria-hidden="true">
    for i, arm in arms key i {
      <g class="arm arm-{i}">
        <radialGradient
          id="skin-{animal}-{i}"
          gradientUnits="userSpaceOnUse"
          cx="0"
          cy="0"
          r="1000"
        >
          <stop class="inner" offset="0.1"/>
          <stop class="outer" offset="0.95"/>
        </radialGradient>
        <path class="skin" d={arm.skin} fill="url(#skin-{animal}-{i})"/>
        <path class="spine" d={arm.spine}/>
      </g>
    }
    <g class="disc">
      <circle r="112"/>
      for rib in 0..5 {
        <ellipse cx="54" rx="36" ry="15" transform="rotate({rib * 72 + animal * 25})"/>
      }
    </g>
  </svg>
}
