// A workshop, seen from its doors. Until the director goes in, there's nothing drawn behind them.
import ../rules/chart { Mirror }
import ../rules/news { Condition }
import ./fringes { Fringes }
import ./geometry { hexagon }

pub view CleanRoom(mirror: Mirror, found: Condition?) {
  <svg
    class="room"
    class.open={found is not none}
    viewBox="0 0 400 260"
    role="img"
    aria-label={label(found)}
  >
    <rect width="400" height="260" fill="#1b2742"/>
    if found is some(condition) {
      <rect y="222" width="400" height="38" fill="#131c31"/>
      <path d="M215 0h50l105 236H110z" fill="#fff6d8" opacity="0.08"/>
      <path
        d="M212 170l-26 66m82-66 26 66M176 236h128"
        stroke="#5b688a"
        stroke-width="7"
        stroke-linecap="round"
      />
      <g transform="translate(240 112)">
        if condition is :in_repair(_) {
          <Scaffold/>
        } else {
          <Fringes trouble={condition.trouble()}/>
        }
      </g>
      <Engineer is_worried={condition is :faulty(_)}/>
    }
    <g class="left door">
      <Door x={0}/>
      <text class="number" x="100" y="186">{mirror.label}</text>
    </g>
    <g class="right door">
      <Door x={200}/>
      <rect
        x="246"
        y="146"
        width="108"
        height="50"
        rx="2"
        fill="#f6f0e1"
        transform="rotate(-3 300 170)"
      />
      <text class="notice" x="300" y="167" transform="rotate(-3 300 170)">
        "CLEAN ROOM" <tspan x="300" dy="16">"No bad news"</tspan>
      </text>
    </g>
  </svg>
}

fn label(found: Condition?) -> Str {
  match found {
    none => "The workshop's doors are shut"
    some(:faulty(_)) => "The test bands on the mirror are bent"
    some(:in_repair(_)) => "The mirror is off its stand"
    some(_) => "The test bands on the mirror are straight"
  }
}

view Door(x: Int) {
  <rect x={x + 1} width="198" height="260" fill="#56668a"/>
  <rect x={x + 1} y="226" width="198" height="34" fill="#44526f"/>
  <circle cx={x + 100} cy="76" r="38" fill="#d9e4f2" stroke="#39435c" stroke-width="7"/>
  <path d="M{x + 82} 84l26-28m-16 38 24-26" stroke="white" stroke-width="5" stroke-linecap="round"/>
  <rect x={if x == 0 { 180 } else { 213 }} y="112" width="7" height="56" rx="3" fill="#c5cede"/>
}

view Scaffold() {
  <polygon points={hexagon(82.0)} fill="#131c31" stroke="#5b688a" stroke-width="5"/>
  <path d="M-82 0H82M-41-71 41 71M41-71-41 71" stroke="#5b688a" stroke-width="3"/>
}

view Engineer(is_worried: Bool) {
  <g transform="translate(78 118)" fill="#e6ecf5">
    <path d="M-25 26q25-14 50 0l4 58h-9l-2 44H4l-4-40-4 40h-14l-2-44h-9z"/>
    <circle r="22"/>
    <rect x="-14" y="-10" width="28" height="16" rx="6" fill="#d9a276"/>
    <rect x="-14" y="4" width="28" height="11" rx="4" fill="#8fc1dd"/>
    <path
      d={if is_worried { "M-10-5l6-2M10-5 4-7M-6-2v2M6-2v2" } else { "M-9-1q3-5 6 0M3-1q3-5 6 0" }}
      fill="none"
      stroke="#33251e"
      stroke-width="1.8"
      stroke-linecap="round"
    />
    <rect x="-2" y="40" width="26" height="32" rx="2" fill="#a9783c" transform="rotate(8)"/>
    <rect x="1" y="44" width="20" height="25" fill="#f6f0e1" transform="rotate(8)"/>
  </g>
}
