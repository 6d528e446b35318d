// The telescope as the brochure shows it.
import ../rules/chart { Mirror }
import ./geometry { center_of, hexagon, moved_to }

// The gradients that every drawing of a mirror uses. The page draws these once.
pub view Gold() {
  <svg class="definitions" aria-hidden="true">
    <linearGradient id="gold" x1="0" y1="0" x2="0.7" y2="1">
      <stop offset="0" stop-color="#ffe9a3"/>
      <stop offset="0.45" stop-color="#eab948"/>
      <stop offset="1" stop-color="#a9701a"/>
    </linearGradient>
  </svg>
}

pub view Brochure() {
  <svg
    class="brochure"
    viewBox="-230 -230 460 460"
    role="img"
    aria-label="Eighteen gold hexagons, each of them ticked as ready"
  >
    for mirror in Mirror.all {
      <g transform={moved_to(center_of(mirror, 50.0))} style.--order={Int(mirror)}>
        <polygon class="segment" points={hexagon(48.0)} fill="url(#gold)"/>
        <path class="tick" d="M -13 1 l 9 9 l 18 -20" pathLength="1"/>
      </g>
    }
    <polygon class="hub" points={hexagon(26.0)}/>
  </svg>
}
