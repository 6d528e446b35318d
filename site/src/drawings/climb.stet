// One week's news on its way up the organization, with a column for each mirror.
import ../rules/bulletin { Bulletin }
import ../rules/chart { Manager, Mirror, Rank }
import ../rules/news { Condition }
import ../words/terms { stamp_of }
import ./geometry { hexagon }

const column_width = 54
const row_height = 78
const left_margin = 128
const bench_y = 290

fn column_x(mirror: Mirror) -> Int { left_margin + column_width * Int(mirror) + column_width / 2 }

fn row_y(rank: Rank) -> Int { bench_y - row_height * (Int(rank) + 1) }

pub view Climb(bulletin: Bulletin, on.open: Mirror) {
  <svg
    class="climb"
    viewBox="0 0 1104 342"
    role="img"
    aria-label="The severity of each mirror's news at each level. Each line of the memos below unfolds to show the same."
  >
    for manager in Manager.all {
      <Office manager={manager} fear={bulletin.mind(manager).fear}/>
    }
    <text class="level" y={row_y(:deputy) + 5}>"Your memo"</text>
    <text class="level" y={row_y(:head) + 5}>"Wing summaries"</text>
    <text class="level" y={row_y(:supervisor) + 5}>"Bay reports"</text>
    <text class="level" y={bench_y + 5}>"Teams' notes"</text>
    for mirror in Mirror.all {
      trail = bulletin.trail(mirror)
      <g
        class="column"
        role="presentation"
        id="climb-{mirror.name}"
        transform="translate({column_x(mirror)} 0)"
        on.click={on.open(mirror)}
      >
        <rect x={-column_width / 2} y="26" width={column_width} height="314" rx="8"/>
        <Marker said={trail.note} y={bench_y}/>
        for rank in Rank.all { <Marker said={trail.said_by(rank)} y={row_y(rank)}/> }
        <text class="mirror" y={bench_y + 43}>{mirror.label}</text>
      </g>
    }
  </svg>
}

// A box round the mirrors that one manager reports on.
view Office(manager: Manager, fear: Int) {
  live mirrors = manager.mirrors()
  live left = column_x(@mirrors[0]) - column_width / 2 + 2
  live top = row_y(manager.rank) - 44

  <rect
    class="office"
    x={@left}
    y={@top}
    width={column_width * @mirrors.size - 4}
    height={row_height - 6}
    rx="8"
  />
  <text class="occupant" x={@left + 9} y={@top + 16}>"{manager.first_name}, fear {fear}"</text>
}

view Marker(said: Condition, y: Int) {
  <g class="marker is-{stamp_of(said).name}" transform="translate(0 {y})">
    if said is :faulty(trouble) {
      <polygon points={hexagon(12.0 + 0.15 * F64(trouble.severity))}/>
      <text y="4.5">"{trouble.severity}"</text>
    } else {
      <polygon points={hexagon(6.0)}/>
    }
  </g>
}
