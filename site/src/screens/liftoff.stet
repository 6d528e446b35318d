// The decision to launch, and the few seconds that follow it.
import ../rules/chart { Mirror }
import ../rules/picture { months_for_a_cover_up }
import ../rules/project { Forecast }
import ../session
import ../words/terms { labels }

// There's no way back from a launch, so the director is told what they know they're launching with.
pub action ask_to_launch(standing: List<Mirror>, retracted: List<Mirror>, forecast: Forecast) {
  skip if running

  detail = "{warnings(standing, retracted)} {outlook(forecast)} Nothing can be fixed in space."
  seen = await session.ask("Go for launch?", detail, accept: "Go", decline: "Hold") else return
  if session.play_as_seen(:launch, seen) { climb() }
}

fn warnings(standing: [Mirror], retracted: [Mirror]) -> Text {
  var sentences = List<Text>()
  if not standing.is_empty() {
    sentences.push("You know that {labels(standing)} will fly unrepaired.")
  }

  if not retracted.is_empty() {
    sentences.push(
      "Trouble was reported earlier with {labels(retracted)}, and no repair was ordered."
    )
  }

  if sentences.is_empty() {
    "You know of nothing wrong with any mirror."
  } else {
    sentences.join(" ")
  }
}

fn outlook(forecast: Forecast) -> Text {
  months = forecast.months.with_noun("month", "months")
  galaxies = forecast.galaxies.with_noun("galaxy", "galaxies")
  at_best = "At best, expect {forecast.sharpness}% sharpness, {months} of observing and {galaxies}."
  (mirrors, cost) = (labels(forecast.cover_ups), "{months_for_a_cover_up} months")
  match forecast.cover_ups.size {
    0 => at_best
    1 => "{mirrors} would be a cover-up, which costs {cost}. {at_best}"
    else => "{mirrors} would be cover-ups, which cost {cost} each. {at_best}"
  }
}

pub action climb() {
  restart if running

  await sleep(4500ms)
}

pub view Liftoff() {
  <main class="liftoff">
    <svg
      viewBox="0 0 400 600"
      preserveAspectRatio="xMidYMax meet"
      role="img"
      aria-label="The rocket leaves the pad"
    >
      <path
        class="tower"
        d="M140 560V370h22v190m-22 0 22-24-22-24 22-24-22-24 22-24-22-24 22-24-22-22m22 40h20"
      />
      <g class="rocket">
        <path class="flame" d="M176 548q24 190 48 0z" fill="#ff9d42"/>
        <path class="flame" d="M188 548q12 110 24 0z" fill="#fff3d6"/>
        <path d="M172 550v-84q6-20 12 0v84zm44 0v-84q6-20 12 0v84z" fill="#b9c3d8"/>
        <path d="M186 550V415l-4-8v-32q18-58 36 0v32l-4 8v135z" fill="#eef2f9"/>
        <path d="M190 386l5-9h10l5 9-5 9h-10z" fill="url(#gold)"/>
      </g>
      for i in -4..=4 {
        <circle
          class="smoke"
          cx={200 + i * 30}
          cy="560"
          r={44 - i.abs() * 6}
          style.--order={i.abs()}
        />
      }
      <rect x="-4000" y="560" width="8400" height="40" fill="#05070f"/>
    </svg>
    <div class="caption">
      <h1>"Liftoff."</h1>
      <p>"It's a million miles to where the memos can't help."</p>
      <button autofocus on.click={climb.stop()}>"Skip to first light"</button>
    </div>
  </main>
}
