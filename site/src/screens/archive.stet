// Every week's paperwork, with the truth beside it.
import ../drawings/climb { Climb }
import ../parts/memos { Memos }
import ../parts/people { Nameplate }
import ../rules/chart { Mirror }
import ../rules/debrief { Debrief }
import ../rules/fault { Week }
import ../rules/news { Condition }
import ../words/terms { Stamp, finding }

pub view Archive(debrief: Debrief, on.open: (Mirror, Week)) {
  var week: Week = debrief.worst_week()
  live bulletin = debrief.bulletin(@week)

  <section class="archive" id="archive" tabindex="-1">
    <h2>"What they wrote, and what you read"</h2>
    <p class="summary">
      "Of all the severity in the teams' notes, {debrief.truth_heard()}% reached your desk. Pick a week to see where the rest went."
    </p>
    <Weeks debrief={debrief} chosen={edit @week}/>
    <h3>"How week {@week}'s news climbed"</h3>
    <div class="scroller"><Climb bulletin={@bulletin} on.open={on.open((value, @week))}/></div>
    <p class="legend">
      for stamp in Stamp.all { <span class="is-{stamp.name}">{stamp.label}</span> }
    </p>
    <h3>"Week {@week}'s memos. Pick any line to unfold it."</h3>
    <Memos inbox={@bulletin.inbox()} on.open={on.open((value, @week))}>
      view person(manager) {
        <Nameplate manager={manager} fear={@bulletin.mind(manager).fear}/>
      }
      view margin(mirror) { <Correction truth={@bulletin.trail(mirror).note}/> }
    </Memos>
  </section>
}

view Correction(truth: Condition) {
  if truth is :faulty(_) { <span class="correction">{finding(truth)}</span> }
}

view Weeks(debrief: Debrief, edit chosen: Week) {
  // Week 1 always has faults, so this is never zero.
  live tallest = debrief.bulletin(debrief.worst_week()).severity_written()

  <div class="weeks" role="group" aria-label="Weeks">
    for bulletin in debrief.archive key bulletin.week {
      (written, told) = (bulletin.severity_written(), bulletin.severity_told())
      <button
        class="plain"
        id="week-{bulletin.week}"
        aria-label="Week {bulletin.week}: the teams wrote {written}, and you read {told}"
        aria-pressed={bulletin.week == @chosen}
        on.click={@chosen = bulletin.week}
      >
        <span class="bars">
          <i class="written" style.height="{100 * written / @tallest}%">
            <small>"{written}"</small>
          </i>
          <i class="told" style.height="{100 * told / @tallest}%"><small>"{told}"</small></i>
        </span>
        "{bulletin.week}"
      </button>
    }
  </div>
  <p class="legend">
    <span class="written">"Written by the teams"</span><span class="told">"Read by you"</span>
  </p>
}
