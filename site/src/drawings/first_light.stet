// The first picture. Each mirror's light starts in that mirror's place, and all of it gathers into
// one star, apart from what a fault leaves behind.
import ../rules/chart { Mirror }
import ../rules/picture { Flaw, sharpness }
import ../words/terms { name_of }
import ./flaws { Blemish }
import ./geometry { center_of, hexagon, moved_to }
import ./sky { Galaxies, Light, Star }

const spacing = 88.0

pub view FirstLight(flaws: [Flaw], shows_mirrors: Bool, on.open: Mirror) {
  <svg
    class="picture"
    class.labeled={shows_mirrors}
    viewBox="-400 -400 800 800"
    role="group"
    aria-label="A star, with {flaws.size.with_noun("flaw", "flaws")} around it"
  >
    <Light/>
    <Galaxies sharpness={sharpness(flaws)}/>
    <Star sharpness={sharpness(flaws)}/>
    for mirror in Mirror.all {
      place = center_of(mirror, spacing)
      <circle
        class="spot"
        r="16"
        fill="url(#glow)"
        style.--x="{place.x}px"
        style.--y="{place.y}px"
      />
      <g class="outline" transform={moved_to(place)} aria-hidden="true">
        <polygon points={hexagon(spacing - 2.0)}/>
        <text y="-56">{mirror.label}</text>
      </g>
    }
    for flaw in flaws key flaw.mirror {
      <g
        class="flaw"
        id="flaw-{flaw.mirror.name}"
        transform={moved_to(center_of(flaw.mirror, spacing))}
        role="button"
        tabindex="0"
        aria-label="{name_of(flaw.kind)} in {flaw.mirror.label}, severity {flaw.severity}"
        on.click={on.open(flaw.mirror)}
        on.keydown.enter.prevent={on.open(flaw.mirror)}
        on.keydown.space.prevent={on.open(flaw.mirror)}
      >
        <Blemish flaw={flaw}/>
        <polygon points={hexagon(spacing - 2.0)}/>
        <text y="68">"{flaw.mirror.label} · {name_of(flaw.kind)}"</text>
      </g>
    }
  </svg>
}
