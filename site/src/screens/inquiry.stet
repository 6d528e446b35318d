// After the launch: the first picture, the score, and everything that was kept from the director.
import extra/zoomable { Zoomable }
import ../drawings/first_light { FirstLight }
import ../rules/chart { Mirror }
import ../rules/debrief { Debrief }
import ../rules/fault { Week }
import ../rules/picture { months_for_a_cover_up }
import ../save
import ../session
import ../words/terms { friday_of, money }
import ../words/verdict { verdict }
import ./archive { Archive }
import ./ledger { Ledger }
import ./transcript { Transcript }
import ./unfolding { Unfolding }

pub view Inquiry(debrief: Debrief) {
  var shows_mirrors = false
  var open_line: (Mirror, Week)? = none
  live news = verdict(debrief)

  fn trace_fault(mirror: Mirror) {
    @open_line = (mirror, debrief.last_worry(mirror) else panic("a fault has no note"))
  }

  <main class="inquiry">
    <div class="first-light">
      <Zoomable label="The first picture" most={4.0}>
        <FirstLight
          flaws={debrief.flaws}
          shows_mirrors={@shows_mirrors}
          on.open={trace_fault(value)}
        />
      </Zoomable>
      <div class="verdict">
        <p class="eyebrow">"First light · launched on {friday_of(debrief.launch_week)}"</p>
        <h1>{@news.headline}</h1>
        <p class="story">{@news.story}</p>
        <Score debrief={debrief}/>
        if not debrief.flaws.is_empty() {
          <p>"Each stray shape is one mirror's fault. Pick one to unfold its memo."</p>
        }
        <label>
          <input type="checkbox" role="switch" checked={edit @shows_mirrors}/>
          "Outline the mirrors"
        </label>
        <div class="row">
          <button class="primary" on.click={open_archive()}>"Open the archive"</button>
          <button on.click={ask_to_start_again()}>"Build a new telescope"</button>
        </div>
      </div>
    </div>
    <Archive debrief={debrief} on.open={@open_line = value}/>
    if not debrief.hearings.is_empty() { <Transcript hearings={debrief.hearings}/> }
    <Ledger debrief={debrief} on.open={trace_fault(value)}/>
    if @open_line is some((mirror, week)) {
      <Unfolding debrief={debrief} mirror={mirror} first_week={week} on.close={@open_line = none}/>
    }
  </main>
}

fn open_archive() {
  Window.scroll_to("archive")
  Window.focus("archive")
}

action ask_to_start_again() {
  skip if running

  detail = "This picture and its archive will be put away for good. Your best score is kept."
  seen = await session.ask("Build a new telescope?", detail, accept: "Start again") else return
  session.leave(seen)
}

view Score(debrief: Debrief) {
  live cover_ups = debrief.cover_ups().size

  <dl class="score">
    <div class="total"><dt>"Galaxies found"</dt><dd>{debrief.galaxies().with_commas()}</dd></div>
    <div>
      <dt>"Sharpness, with {debrief.flaws.size.with_noun("flaw", "flaws")}"</dt>
      <dd>"{debrief.sharpness()}%"</dd>
    </div>
    <div>
      <dt>"Months of observing, with {money(debrief.reserve)} left"</dt><dd>{debrief.months()}</dd>
    </div>
    if @cover_ups > 0 {
      <div class="cover-ups">
        <dt>"Cover-ups, at {months_for_a_cover_up} months each"</dt><dd>{@cover_ups}</dd>
      </div>
    }
    <div>
      <dt>"Faults that a memo ever admitted"</dt>
      <dd>"{debrief.faults_admitted()} of {debrief.faults.size}"</dd>
    </div>
    if save.best_score > 0 {
      <div><dt>"Your best before this"</dt><dd>{save.best_score.with_commas()}</dd></div>
    }
  </dl>
}
