// A mirror under test. The bands of light are straight on a sound one, and each kind of fault bends
// them in its own way.
import ../rules/news { Kind, Trouble }
import ./geometry { Point, hexagon }

const radius = 80.0

// How far a band is pushed at a point, where x and y run from -1 to 1.
fn displacement(kind: Kind, x: F64, y: F64) -> F64 {
  match kind {
    :scratch => 0.5 * (-((x - 0.6 * y) * 14.0).pow(2.0)).exp()
    :warp => 1.1 * x * y
    :haze => 0.14 * ((x * 23.0 + y * 31.0).sin() + (x * 37.0 - y * 17.0).sin())
    :wrong_curve => 1.2 * (x * x + 0.3 * y * y) - 0.4
    :stuck_motor => -0.9 * (-((x - 0.25).pow(2.0) + (y - 0.2).pow(2.0)) * 9.0).exp()
    :loose_mount => max(-x - 0.05, 0.0) * 0.5 * (x * 14.0).sin()
  }
}

fn band(level: F64, trouble: Trouble?) -> List<Point> {
  List.filled_by(61, step => {
    x = F64(step - 30) / 30.0
    push = match trouble {
      some(it) => displacement(it.kind, x, level) * (0.15 + F64(it.severity) / 130.0)
      none => 0.0
    }

    Point { x: x * radius, y: (level + push) * radius }
  })
}

pub view Fringes(trouble: Trouble?) {
  <clipPath id="test-piece"><polygon points={hexagon(radius)}/></clipPath>
  <polygon points={hexagon(radius + 4.0)} fill="#39435c"/>
  <polygon points={hexagon(radius)} fill="url(#gold)"/>
  <g
    clip-path="url(#test-piece)"
    fill="none"
    stroke="#3a2504"
    stroke-width="5"
    stroke-opacity="0.72"
    stroke-linejoin="round"
  >
    for row in -9..=9 {
      <polyline
        class="fringe"
        points={band(F64(row) / 6.5, trouble).map(point => point.text()).join(" ")}
      />
    }
  </g>
}
