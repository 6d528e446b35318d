// A face, of a manager or the committee's chair. The more afraid they are, the harder they smile.
import ../rules/chart { Manager }
import ../rules/news { Fear, most_fear }

table Hair | behind: Str                      | in_front: Str {
  bob      | "M15 44V27a17 18 0 0 1 34 0v17z" | "M17 28c0-20 30-20 30 0-5-2-9-6-11-10-4 5-11 9-19 10z"
  parted   | ""                               | "M17 29c-4-24 33-25 30 0-2-4-3-7-4-10-7 3-14 2-19-1-3 3-5 7-7 11z"
  curls    | "M32 4a21 19 0 1 0 .1 0z"        | "M18 25c1-16 27-16 28 0-7-9-21-9-28 0z"
  bald     | ""                               | "M17 32c-2-6-1-10 3-14l-1 14zm30 0c2-6 1-10-3-14l1 14z"
  bun      | "M32 2a7 7 0 1 0 .1 0z"          | "M17 30c-3-25 33-25 30 0-4-4-11-7-15-13-4 6-11 9-15 13z"
  cropped  | ""                               | "M17 28c-2-22 32-22 30 0l-4-9c-7-2-15-2-22 0z"
  long     | "M14 56V28a18 19 0 0 1 36 0v28z" | "M17 31c-3-26 33-26 30 0-2-7-9-11-20-13-5 3-8 7-10 13z"
}

data Look { hair: Hair, hair_color: Literal, skin: Literal, jacket: Literal, has_glasses: Bool }

fn look(
  hair: Hair,
  hair_color: Literal,
  skin: Literal,
  jacket: Literal,
  has_glasses: Bool = false,
) -> Look {
  Look { hair, hair_color, skin, jacket, has_glasses }
}

fn look_of(manager: Manager) -> Look {
  match manager {
    :odile => look(:bob, "#a5482a", "#f3cfb3", "#3f7f86")
    :tomas => look(:parted, "#d3ac5c", "#f0c6a6", "#55703f", has_glasses: true)
    :nkechi => look(:curls, "#221814", "#9a6240", "#c9832f")
    :walt => look(:bald, "#8d8a86", "#eab99a", "#7b5a43")
    :suki => look(:bun, "#1d1a20", "#efcfa8", "#a8455b", has_glasses: true)
    :rafiq => look(:parted, "#231b18", "#c68f63", "#4667a3")
    :ingrid => look(:bob, "#e9e2d0", "#f5d5bf", "#34456b", has_glasses: true)
    :desmond => look(:cropped, "#2a2422", "#8b5636", "#5d4a7c")
    :pilar => look(:long, "#3b2319", "#d9a276", "#963a32")
    :conrad => look(:parted, "#c3c7cf", "#efb995", "#232b3f")
  }
}

pub view Portrait(manager: Manager, fear: Fear) {
  <Face look={look_of(manager)} fear={fear}/>
}

// She holds the money, and has nothing to fear.
pub view ChairPortrait() {
  <Face look={look(:bun, "#a9adb8", "#dcae8c", "#5a1f33", has_glasses: true)} fear={0}/>
}

view Face(look: Look, fear: Fear) {
  <svg class="portrait" viewBox="0 0 64 64" aria-hidden="true">
    <path d={look.hair.behind} fill={look.hair_color}/>
    <path d="M6 66c1-11 10-15 26-15s25 4 26 15z" fill={look.jacket}/>
    <path d="M26 45h12v7l-6 6-6-6z" fill={look.skin}/>
    <ellipse cx="32" cy="31" rx="14.5" ry="18" fill={look.skin}/>
    <path d={look.hair.in_front} fill={look.hair_color}/>
    <Expression strain={F64(fear) / F64(most_fear)}/>
    if look.has_glasses {
      <path class="glasses" d="M26 25.5a4.5 4.5 0 1 0 .1 0zm12 0a4.5 4.5 0 1 0 .1 0zM30.5 30h3"/>
    }
    if fear >= 6 { <path class="sweat" d="M46 19c4 5 3 8 0 8s-4-3 0-8z"/> }
    if fear >= 9 { <path class="sweat" d="M17 24c4 5 3 8 0 8s-4-3 0-8z"/> }
  </svg>
}

// The strain runs from 0, for a level gaze and a closed mouth, to 1, for a fixed grin.
view Expression(strain: F64) {
  live half_width = 4.0 + 6.5 * strain
  live corners = 40.5 - 4.0 * strain
  live brow = 24.5 - 3.5 * strain

  for x in [26, 38] {
    <circle cx={x} cy="30" r={1.5 + 1.7 * strain} fill="white"/>
    <circle cx={x} cy="30" r={1.6 - 0.5 * strain} fill="#241c18"/>
  }
  <path class="brows" d="M23 24.8L29 {@brow}M41 24.8L35 {@brow}"/>
  <path
    class="mouth"
    d="M{32.0 - @half_width} {@corners}Q32 {42.0 - 2.5 * strain} {32.0 + @half_width} {@corners}Q32 {42.0 + 13.0 * strain} {32.0 - @half_width} {@corners}z"
  />
}
