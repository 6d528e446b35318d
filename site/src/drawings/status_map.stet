// The eighteen mirrors, as the director believes them to be. Each is a shortcut to its file, which
// the keyboard reaches by the memos.
import ../rules/chart { Mirror }
import ../rules/project { Project }
import ../words/terms { stamp_of }
import ./geometry { center_of, hexagon, moved_to }

pub view StatusMap(project: Project, on.open: Mirror) {
  <svg
    class="map"
    viewBox="-204 -220 408 440"
    role="img"
    aria-label="A map of the mirrors, which repeats the memos and your own notes"
  >
    for mirror in Mirror.all {
      stamp = stamp_of(project.belief(mirror))
      <g
        class="tile is-{stamp.name}"
        role="presentation"
        id="tile-{mirror.name}"
        transform={moved_to(center_of(mirror, 50.0))}
        on.click={on.open(mirror)}
      >
        <polygon points={hexagon(46.5)} fill="url(#gold)"/>
        <text class="name" y="2">{mirror.label}</text>
        <text class="state" y="22">
          if stamp != :ready {
            {stamp.label}
          } else if project.last_visit_to(mirror) is some((week, _)) {
            "OK wk {week}"
          }
        </text>
      </g>
    }
  </svg>
}
