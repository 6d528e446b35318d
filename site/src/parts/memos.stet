// A week's post: the deputy's covering note, and a memo from each wing.
import ../rules/bulletin { Inbox }
import ../rules/chart { Manager, Mirror, deputy, managers_of_rank }
import ../rules/hearing { Answer }
import ../rules/news { Condition }
import ../words/letters { covering_line, headline, opening }
import ../words/reports { report }
import ../words/terms { monday_of, stamp_of }

// `person` draws a manager, and `margin` whatever the director has to add beside a line.
pub view Memos(inbox: Inbox, person: view(Manager), margin: view(Mirror), on.open: Mirror) {
  <div class="post">
    <article class="cover paper light">
      <div>
        <h2>{headline(inbox)}</h2>
        <p class="covering-line">{covering_line(inbox)}</p>
      </div>
      person(deputy)
    </article>
    for head in managers_of_rank(:head) {
      <article class="memo paper light" aria-label="Memo from the {head.post}">
        <header>
          <h3 class="eyebrow">"Memo · {monday_of(inbox.week)}"</h3>
          person(head)
          <p class="opening">{opening(head, inbox)}</p>
        </header>
        for supervisor in head.supervisors() {
          <section class="bay">
            person(supervisor)
            for mirror in supervisor.mirrors() {
              <Line mirror={mirror} inbox={inbox} on.open={on.open(mirror)}>margin(mirror)</Line>
            }
          </section>
        }
      </article>
    }
  </div>
}

view Line(mirror: Mirror, inbox: Inbox, children: view(), on.open) {
  <button class="line plain" id="line-{mirror.name}" on.click={on.open()}>
    <b class="label">{mirror.label}</b>
    <span class="words">
      <span class="sentence">{report(:deputy, inbox.says(mirror), mirror, inbox.week)}</span>
      children()
    </span>
    <RubberStamp condition={inbox.says(mirror)}/>
  </button>
}

pub view RubberStamp(condition: Condition) {
  <span class="stamp is-{stamp_of(condition).name}">{stamp_of(condition).label}</span>
}

pub view HearingStamp(answer: Answer) {
  <span class="stamp is-{answer.name}">{answer.label}</span>
}
