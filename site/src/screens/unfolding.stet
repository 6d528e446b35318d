// One line of one memo, which unfolds a level at a time into the note that began it.
import icons { Icon }
import ../parts/folder { Folder }
import ../parts/memos { HearingStamp, RubberStamp }
import ../parts/people { Nameplate }
import ../rules/bulletin { Bulletin }
import ../rules/chart { Mirror, Rank }
import ../rules/debrief { Debrief }
import ../rules/fault { Week }
import ../rules/hearing { Answer }
import ../rules/news { Condition }
import ../words/committee { chair_name, testimony_on }
import ../words/notes { note }
import ../words/reports { report }
import ../words/talk { recollection }
import ../words/terms { friday_of, monday_of, name_of, stamp_of }

// The memo is at depth 0, with these creases below it. Any testimony is one level above it.
const creases = 3
const testimony_depth = -1

pub view Unfolding(debrief: Debrief, mirror: Mirror, first_week: Week, on.close) {
  var week: Week = first_week
  var reached = testimony_depth
  live bulletin = debrief.bulletin(@week)
  live answer = debrief.told_committee(mirror, @week)
  live opened = if @answer is none { max(@reached, 0) } else { @reached }

  action open_to(depth: Int) {
    restart if running

    @reached = depth
    await next_draw()
    Window.scroll_into_view("flap")
  }

  <Folder
    class="unfolding"
    title="Mirror {mirror.label}"
    subtitle={record_of(mirror, debrief)}
    on.close={on.close()}
  >
    <div class="stepper">
      <button class="icon" aria-label="Week before" disabled={@week == 1} on.click={@week -= 1}>
        <Icon name={icons.chevron_left}/>
      </button>
      <b>"Week {@week}, {monday_of(@week)}"</b>
      <button
        class="icon"
        aria-label="Week after"
        disabled={@week == debrief.launch_week}
        on.click={@week += 1}
      >
        <Icon name={icons.chevron_right}/>
      </button>
    </div>
    // The button moves down with each fold, so the paper that takes its place unfolds too.
    <div
      class="letter"
      role="presentation"
      on.click={if @opened < creases { open_to(@opened + 1) }}
    >
      <div class="folds" aria-live="polite">
        if @answer is some(answer) {
          <Testimony mirror={mirror} week={@week} answer={answer}/>
        }
        for depth, rank in Rank.all.reversed() key rank {
          if depth <= @opened {
            <Retelling bulletin={@bulletin} mirror={mirror} rank={rank}/>
          }
        }
        if @opened == creases { <Note bulletin={@bulletin} mirror={mirror}/> }
      </div>
    </div>
    <button
      class="flap"
      class.primary={@opened < creases}
      autofocus
      id="flap"
      on.click={open_to(if @opened < creases { @opened + 1 } else { testimony_depth })}
    >
      if @opened < creases { "Unfold" } else { "Fold it up again" }
    </button>
  </Folder>
}

fn record_of(mirror: Mirror, debrief: Debrief) -> Text {
  fault = debrief.faults.get(mirror) else return "No fault on record"
  fate = if fault.is_repaired_by(debrief.launch_week) { "repaired" } else { "launched unrepaired" }
  "{name_of(fault.kind)} from week {fault.began}, {fate}"
}

table paper_of(rank: Rank) -> Str {
  :deputy     => "The memo you read"
  :head       => "The wing's summary"
  :supervisor => "The bay's report"
}

view Testimony(mirror: Mirror, week: Week, answer: Answer) {
  <section class="fold paper light">
    <div class="author director">
      <b>"You, the director"</b>
      <small class="memory">"To {chair_name}, at the hearing of {friday_of(week)}."</small>
    </div>
    <div class="text">
      <h3 class="eyebrow">"What you told the committee"</h3>
      <p class="said">{testimony_on(mirror, answer)}</p>
      <div class="gauge stamp-only"><HearingStamp answer={answer}/></div>
    </div>
  </section>
}

view Retelling(bulletin: Bulletin, mirror: Mirror, rank: Rank) {
  live author = mirror.manager(rank)
  live mind = bulletin.mind(@author)
  live said = bulletin.trail(mirror).said_by(rank)

  <section class="fold paper light">
    <div class="author">
      <Nameplate manager={@author} fear={@mind.fear}/>
      <small class="memory">
        "Fear {@mind.fear}. "
        if @mind.memories.last() is some(memory) {
          "{recollection(memory)}."
        } else {
          "You hadn't yet spoken."
        }
      </small>
    </div>
    <div class="text">
      <h3 class="eyebrow">{paper_of(rank)}</h3>
      <p class="said">{report(rank, @said, mirror, bulletin.week)}</p>
      <Gauge condition={@said}/>
    </div>
  </section>
}

view Note(bulletin: Bulletin, mirror: Mirror) {
  live truth = bulletin.trail(mirror).note

  <section class="fold note paper light">
    <div class="text">
      <h3 class="eyebrow">"{mirror.engineer}'s note from the bench"</h3>
      <p class="said">{note(@truth, mirror, bulletin.week)}</p>
      <Gauge condition={@truth}/>
    </div>
  </section>
}

view Gauge(condition: Condition) {
  <div class="gauge is-{stamp_of(condition).name}">
    <span class="track"><i style.width="{condition.severity()}%"></i></span>
    <small>"Severity {condition.severity()}"</small>
    <RubberStamp condition={condition}/>
  </div>
}
