// The bar above the desk: the date, the money, and the decisions that move the project on.
import icons { Icon }
import ../rules/budget { cost_of_a_delay }
import ../rules/fault { Week, last_polishing_week, last_week }
import ../rules/hearing { has_hearing }
import ../rules/project { Project }
import ../save { Seen }
import ../session
import ../words/terms { friday_of, money }
import ./committee_room { CommitteeRoom }
import ./help { Help }
import ./liftoff

pub view Calendar(project: Project) {
  var is_help_open = false

  // A hearing is open only for as long as its week lasts, whichever tab ends that.
  var hearing_week: Week? = none

  action end_week() {
    skip if running

    // These are read first, since the project can change while the question is open.
    (week, is_hearing_due) = (project.week, project.hearing_is_due())
    has_visited = project.this_weeks_visit() is not none
    seen = if has_visited { save.seen_now() } else { await ask_about_missed_visit() else return }
    if not is_hearing_due {
      _ = session.play_as_seen(:end_week, seen)
    } else if has_visited or session.is_still(seen) {
      @hearing_week = week
    }
  }

  <header class="bar">
    <h1>"Week {project.week}"</h1>
    <Timeline project={project}/>
    <dl class="figures">
      <div>
        <dt class="eyebrow">"Launch"</dt>
        <dd>"{friday_of(project.launch_week)}, week {project.launch_week}"</dd>
      </div>
      <div><dt class="eyebrow">"Reserve"</dt><dd>{money(project.reserve)}</dd></div>
    </dl>
    <div class="decisions">
      <button class="icon ghost" aria-label="Help" on.click={@is_help_open = true}>
        <Icon name={icons.circle_question_mark}/>
      </button>
      <button
        disabled={project.launch_week == last_week or project.reserve < cost_of_a_delay}
        on.click={ask_to_delay(project.launch_week + 1)}
      >
        "Delay"
      </button>
      if project.week == project.launch_week {
        <button
          class="primary"
          on.click={liftoff.ask_to_launch(
            project.standing_faults(),
            project.retracted_faults(),
            project.forecast(),
          )}
        >
          <Icon name={icons.rocket}/>"Launch"
        </button>
      } else {
        <button class="primary" on.click={end_week()}>"End the week"</button>
      }
    </div>
  </header>
  if @is_help_open { <Help on.close={@is_help_open = false}/> }
  if @hearing_week == project.week {
    <CommitteeRoom project={project} on.close={@hearing_week = none}/>
  }
}

view Timeline(project: Project) {
  <ol class="timeline" aria-hidden="true">
    for week in 1..=project.launch_week {
      // A save from before there were hearings has past weeks that had none.
      is_hearing = if week < project.week {
        project.hearings.any(hearing => hearing.week == week)
      } else {
        has_hearing(week, project.launch_week)
      }

      <li
        title={if is_hearing { some("Hearing") } else { none }}
        class.past={week < project.week}
        class.now={week == project.week}
        class.polishing={week <= last_polishing_week}
      >
        if week == project.launch_week { <Icon name={icons.rocket}/> } else { "{week}" }
        if is_hearing { <Icon name={icons.gavel}/> }
      </li>
    }
  </ol>
}

// It also keeps a double click from throwing a week away.
fn ask_about_missed_visit() -> Seen? {
  detail = "You haven't been to a workshop, and the visit can't be saved for later."
  await session.ask("End the week without a visit?", detail, accept: "End it anyway")
}

action ask_to_delay(week: Int) {
  skip if running

  detail = "It would move to {friday_of(week)}, in week {week}, and can't be moved back."
  accept = "Pay {money(cost_of_a_delay)}"
  seen = await session.ask("Delay the launch by a week?", detail, accept) else return
  _ = session.play_as_seen(:delay_launch, seen)
}
