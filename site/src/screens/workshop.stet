// One mirror's file: what the memo says, what a visit shows, and what can be done about it.
import icons { Icon }
import ../drawings/clean_room { CleanRoom }
import ../parts/folder { Folder }
import ../parts/memos { RubberStamp }
import ../rules/chart { Mirror }
import ../rules/news { Condition }
import ../rules/project { Project }
import ../session
import ../words/notes { remark }
import ../words/reports { report }
import ../words/terms { finding }
import ./audience { Chain }
import ./repair { Repair }

pub view Workshop(project: Project, mirror: Mirror, on.close) {
  live visit = project.this_weeks_visit()
  live found: Condition? = if @visit is some(it) and it.mirror == mirror { it.found } else { none }

  <Folder
    title="Mirror {mirror.label}"
    subtitle="{mirror.head.post} · Bay {mirror.bay}"
    on.close={on.close()}
  >
    <div class="excerpt paper light">
      <p>
        <span class="eyebrow">"This week's memo"</span>
        <q>{report(:deputy, project.memo(mirror), mirror, project.week)}</q>
      </p>
      <RubberStamp condition={project.memo(mirror)}/>
    </div>
    <div class="scene">
      <CleanRoom mirror={mirror} found={@found}/>
      <div class="account" tabindex="-1" aria-live="polite">
        if @found is some(condition) {
          <h3 class="eyebrow">"What you see for yourself"</h3>
          <p class="finding"><b>{finding(condition)}</b><RubberStamp condition={condition}/></p>
          <blockquote>
            "“{remark(condition, mirror, project.week)}”" <cite>"{mirror.engineer}, engineer"</cite>
          </blockquote>
        } else {
          <Doorstep project={project} mirror={mirror}/>
        }
      </div>
    </div>
    <Repair project={project} mirror={mirror}/>
    <Chain project={project} mirror={mirror}/>
  </Folder>
}

view Doorstep(project: Project, mirror: Mirror) {
  <h3 class="eyebrow">"{mirror.engineer}'s workshop"</h3>
  <p class="last-visit">
    match project.last_visit_to(mirror) {
      some((week, visit)) => "What you saw in week {week}: {finding(visit.found).lower_ascii()}."
      none => "You have never been inside."
    }
  </p>
  if project.this_weeks_visit() is some(visit) {
    <p class="muted">"This week's visit went to {visit.mirror.label}."</p>
  } else {
    <button class="primary" on.click={session.play(:visit(mirror))}>
      <Icon name={icons.door_open}/>"Visit the workshop"
    </button>
    <p class="muted">"You have time for one visit a week."</p>
  }
}
