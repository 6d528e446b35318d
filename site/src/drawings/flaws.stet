// What each kind of fault does to its mirror's share of the starlight.
import math { tau }
import ../rules/picture { Flaw }
import ./geometry { Point, bearing }

fn size_of(flaw: Flaw) -> F64 { 18.0 + 0.5 * F64(flaw.severity) }

// Each shape is drawn at a radius of about 50, and then scaled by the severity. It's turned to lie
// across the star's spikes, where one of them can't hide it.
pub view Blemish(flaw: Flaw) {
  <g
    class="blemish kind-{flaw.kind.name}"
    transform="scale({size_of(flaw) / 50.0}) rotate({bearing(flaw.mirror) + 15.0})"
    filter="url(#soft)"
  >
    match flaw.kind {
      :scratch => {
        <ellipse rx="74" ry="8" fill="url(#glow)"/>
        <path d="M-74 0 0-2 74 0 0 2z" fill="#fff4dc"/>
        <path d="M-46-7H46M-46 7H46" stroke="#ffb86b" stroke-dasharray="7 6" opacity="0.7"/>
      }
      :warp => {
        <ellipse rx="52" ry="26" fill="url(#glow)"/>
        <path
          d="M-52 0Q-5-4 0-26Q5-4 52 0Q5 4 0 26Q-5 4-52 0z"
          fill="#ffe3b3"
          fill-opacity="0.55"
          stroke="#fff4dc"
          stroke-width="1.5"
        />
      }
      :haze => {
        <circle r="62" fill="url(#glow)"/>
        <ellipse cx="14" cy="-8" rx="44" ry="30" fill="url(#glow)" opacity="0.6"/>
      }
      :wrong_curve => {
        <circle r="32" fill="none" stroke="#ff9d52" stroke-width="24" opacity="0.3"/>
        for radius in [21, 32, 43] {
          <circle
            r={radius}
            fill="none"
            stroke="#ffe3b3"
            stroke-width={radius / 12 + 1}
            opacity="0.8"
          />
        }
      }
      :stuck_motor => {
        <circle r="28" fill="url(#glow)"/>
        for angle in [0, 60, 120] {
          <path d="M-50 0 0-2.5 50 0 0 2.5z" fill="#fff4dc" transform="rotate({angle})"/>
        }
      }
      :loose_mount => {
        <ellipse rx="52" ry="34" fill="url(#glow)" opacity="0.45"/>
        <polygon points={wobble()} fill="none" stroke="#ffe3b3" stroke-width="2.5" opacity="0.85"/>
      }
    }
  </g>
}

// The trail of a star that shakes at one rate across and at another up and down.
fn wobble() -> Text {
  List
    .filled_by(90, step => {
      turn = tau * F64(step) / 90.0
      Point { x: 42.0 * (2.0 * turn).sin(), y: 24.0 * (3.0 * turn).sin() }.text()
    })
    .join(" ")
}
