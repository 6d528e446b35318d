// The star, and the galaxies behind it.
import random
import ./geometry { Point, moved_to }

data Galaxy { at: Point, size: F64, flatness: F64, angle: Int, hue: Int }

// They're in order of size, so that a poorer picture loses the faintest first.
const galaxies = scatter(260)

fn scatter(count: Size) -> List<Galaxy> {
  var rng = random.new(18)
  List.filled_by(count, i => Galaxy {
    at: Point { x: F64(rng.between(-395, 395)), y: F64(rng.between(-395, 395)) },
    size: 2.4 + 110.0 / F64(i + 9),
    flatness: 0.3 + 0.6 * rng.float(),
    angle: rng.below(180),
    hue: if rng.chance(0.6) { rng.between(5, 45) } else { rng.between(195, 235) },
  })
}

pub view Galaxies(sharpness: Int) {
  <g class="galaxies">
    for i, galaxy in galaxies[..galaxies.size * sharpness * sharpness / 10_000] key i {
      <g
        class="galaxy"
        transform="{moved_to(galaxy.at)} rotate({galaxy.angle}) scale(1 {galaxy.flatness})"
        fill="hsl({galaxy.hue} 85% 76%)"
      >
        <circle r={galaxy.size} opacity="0.16"/>
        <circle r={galaxy.size * 0.62} opacity="0.3"/>
        <circle r={galaxy.size * 0.3}/>
      </g>
    }
  </g>
}

// Hexagons give a star six long spikes, and the struts add two short ones. Light that a faulty
// mirror sends elsewhere is missing from them.
pub view Star(sharpness: Int) {
  <g class="star">
    <g transform="scale({0.3 + 0.007 * F64(sharpness)})">
      <circle r="210" fill="url(#glow)" opacity="0.3"/>
      for angle in [90, 30, 150] { <Spike angle={angle} length={395}/> }
      <Spike angle={0} length={150}/>
      <circle r="70" fill="url(#glow)"/>
      <circle r="34" fill="url(#core)"/>
    </g>
  </g>
}

view Spike(angle: Int, length: Int) {
  <g transform="rotate({angle})">
    <ellipse rx={length} ry={length / 30} fill="url(#glow)" opacity="0.7"/>
    <path d="M{-length} 0 0-3.2 {length} 0 0 3.2z" fill="#fff6e2"/>
    <path
      d="M{-length / 2} 0 0-7 {length / 2} 0 0 7z"
      fill="none"
      stroke="#ffc27d"
      stroke-dasharray="5 4"
      opacity="0.6"
    />
  </g>
}

pub view Light() {
  <radialGradient id="glow">
    <stop offset="0" stop-color="#fff3d6"/>
    <stop offset="0.25" stop-color="#ffb55e" stop-opacity="0.65"/>
    <stop offset="0.6" stop-color="#e2582a" stop-opacity="0.2"/>
    <stop offset="1" stop-color="#e2582a" stop-opacity="0"/>
  </radialGradient>
  <radialGradient id="core">
    <stop offset="0.45" stop-color="white"/>
    <stop offset="1" stop-color="white" stop-opacity="0"/>
  </radialGradient>
  <filter id="soft" x="-30%" y="-100%" width="160%" height="300%">
    <feGaussianBlur stdDeviation="1.1"/>
  </filter>
}
