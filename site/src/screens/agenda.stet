// What the director has done this week, and what there's still time for.
import icons { Icon }
import ../rules/chart { Mirror }
import ../rules/project { Project, words_a_week }
import ../words/talk { effect_of, past_tense }
import ../words/terms { finding, labels }

pub view Agenda(project: Project) {
  live words = project.this_weeks_words()
  live waiting = project.awaiting_repair()

  <ul class="agenda" aria-label="This week">
    <li class.done={project.this_weeks_visit() is not none}>
      <Icon name={icons.door_open}/>
      match project.this_weeks_visit() {
        some(visit) => <Entry
          title="Visited {visit.mirror.label}"
          detail="{finding(visit.found)}."
        />
        none => <Entry title="Visit a workshop" detail="Pick a mirror, or its line in a memo."/>
      }
    </li>
    for i in 0..words_a_week {
      <li class.done={i < @words.size}>
        <Icon name={icons.message_circle}/>
        match @words.get(i) {
          some(word) => <Entry
            title="{past_tense(word.treatment.reaction)} {word.manager.first_name}"
            detail={effect_of(word)}
          />
          none => <Entry
            title={if i == 0 { "Have a word" } else { "Have another" }}
            detail="Pick a manager's face."
          />
        }
      </li>
    }
    if not @waiting.is_empty() {
      <li class="waiting">
        <Icon name={icons.wrench}/>
        <Entry title="Repair {labels(@waiting)}?" detail="The bill grows every week."/>
      </li>
    }
  </ul>
}

view Entry(title: Str, detail: Str) {
  <p><b>{title}</b><small>{detail}</small></p>
}

// What the director knows that this week's memo doesn't say.
pub view MarginNote(project: Project, mirror: Mirror) {
  if project.order_for(mirror) is some(order) {
    if order.week == project.week { <span class="margin">"Repair ordered."</span> }
  } else if project.has_seen_fault(mirror) {
    <span class="margin">"I saw it. Not fixed!"</span>
  }
}
