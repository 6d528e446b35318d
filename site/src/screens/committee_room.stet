// A hearing, at which the director writes a report of their own.
import icons { Icon }
import ../parts/folder { Folder }
import ../parts/people { Chair, Nameplate }
import ../rules/chart { Manager, Mirror }
import ../rules/hearing { Hearing }
import ../rules/picture { months_for_a_cover_up }
import ../rules/project { Project }
import ../session
import ../words/committee { chairs_answer, chairs_question, money_moved, terms_of, testimony }
import ../words/talk { change_in_fear }
import ../words/terms { friday_of, money, stamp_of }

pub view CommitteeRoom(project: Project, on.close) {
  var passed: List<Mirror> = []
  live docket = project.docket()
  live hearing = project.hearing_if(@passed)

  fn choose(mirror: Mirror, is_passed: Bool) {
    @passed.retain(other => other != mirror)
    if is_passed { @passed.push(mirror) }
  }

  <Folder
    class="hearing"
    title="The committee's hearing"
    subtitle="Week {project.week} · {friday_of(project.week)}"
    on.close={on.close()}
  >
    <Chair>{chairs_question(not @docket.is_empty())}</Chair>
    <div class="floor">
      <section class="statement paper light">
        <h3 class="eyebrow">"The faults that you know of"</h3>
        if @docket.is_empty() {
          <p class="nothing">"You know of no fault that's still to be mended."</p>
        }
        for mirror in @docket {
          <div class="item" id="item-{mirror.name}">
            <b class="label">{mirror.label}</b>
            <p class="evidence">{evidence(project, mirror)}</p>
            if @hearing.already_disclosed.has(mirror) {
              <p class="settled">"Already disclosed"</p>
            } else {
              <Choice
                mirror={mirror}
                is_passed={@hearing.passed.has(mirror)}
                on.choose={choose(mirror, value)}
              />
            }
          </div>
        }
        <p class="testimony">
          <span class="eyebrow">"Your testimony"</span><q>{testimony(@hearing)}</q>
        </p>
      </section>
      <div class="stakes">
        <Consequences project={project} hearing={@hearing}/>
        <p class="penalty" class.at-risk={not @hearing.passed.is_empty()}>
          <Icon name={icons.triangle_alert}/>
          "A mirror that you pass as ready, never disclose and launch with its flaw is a cover-up. Each costs {months_for_a_cover_up} months of observing."
        </p>
        <button class="primary" on.click={session.play(:testify(@hearing.passed))}>
          "Testify"
        </button>
        <small class="muted">"Testifying ends the week."</small>
      </div>
    </div>
  </Folder>
}

// How the director knows of this fault, and when any repair is due back.
fn evidence(project: Project, mirror: Mirror) -> Text {
  var sentences = List<Text>()
  if project.last_sighting(mirror) is some(week) {
    sentences.push("You saw its fault in week {week}.")
  }

  if project.last_admission(mirror) is some((week, said)) {
    sentences.push("Week {week}'s memo stamped it {stamp_of(said).label}.")
  }

  if project.order_for(mirror) is some(order) {
    lateness = if order.back_in_week > project.launch_week { ", after the launch" } else { "" }
    sentences.push("Its repair is due back in week {order.back_in_week}{lateness}.")
  }

  sentences.join(" ")
}

view Choice(mirror: Mirror, is_passed: Bool, on.choose: Bool) {
  <fieldset class="choice" aria-label="Mirror {mirror.label}">
    <label>
      <input
        type="radio"
        name="choice-{mirror.name}"
        id="disclose-{mirror.name}"
        checked={not is_passed}
        on.change={on.choose(false)}
      />
      "Disclose"
    </label>
    <label>
      <input
        type="radio"
        name="choice-{mirror.name}"
        id="pass-{mirror.name}"
        checked={is_passed}
        on.change={on.choose(true)}
      />
      "Pass as ready"
    </label>
  </fieldset>
}

view Consequences(project: Project, hearing: Hearing) {
  live watching =
    Manager.all.filter(it => hearing.fear_after(it, project.mind(it)) != project.mind(it).fear)

  <div class="consequences" aria-live="polite">
    <h3 class="eyebrow">"The committee's money"</h3>
    <p class="money" class.granted={hearing.grant > 0}>{terms_of(hearing)}</p>
    <p class="balance muted">
      "That leaves {money(project.reserve + hearing.grant - hearing.cut)} in reserve."
    </p>
    <h3 class="eyebrow">"Your managers are watching"</h3>
    if @watching.is_empty() {
      <p class="muted">"Nobody's fear would change."</p>
    } else {
      <ul class="watching">
        for manager in @watching {
          mind = project.mind(manager)
          <li>
            <Nameplate manager={manager} fear={mind.fear}/>
            <span class="rise">{change_in_fear(mind.fear, hearing.fear_after(manager, mind))}</span>
          </li>
        }
      </ul>
    }
  </div>
}

// The chair's answer, which lies on the desk for the week after a hearing.
pub view Minutes(hearing: Hearing) {
  <section class="minutes paper light" aria-label="The committee's answer">
    <Chair>{chairs_answer(hearing)}</Chair>
    <p class="ruling">
      <span class="eyebrow">"Week {hearing.week}'s hearing"</span>
      <b class.is-cut={hearing.cut > 0}>{money_moved(hearing)}</b>
    </p>
  </section>
}
