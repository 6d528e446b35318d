// Having a word with a manager, either in their own file or in a mirror's.
import ../drawings/portrait { Portrait }
import ../parts/folder { Folder }
import ../parts/people { FearMeter, Nameplate }
import ../rules/chart { Manager, Mirror, Rank }
import ../rules/mind { Reaction }
import ../rules/project { Project, Word, words_a_week }
import ../session
import ../words/talk { directors_line, effect_of, recollection, reply, verb }
import ../words/terms { labels, money }

pub view Audience(project: Project, manager: Manager, on.close) {
  live mind = project.mind(manager)

  <Folder
    class="audience"
    title={manager.full_name()}
    subtitle={job_of(manager)}
    on.close={on.close()}
  >
    <div class="profile">
      <Portrait manager={manager} fear={@mind.fear}/>
      <div>
        <FearMeter fear={@mind.fear}/>
        <p class="muted">
          "The more afraid they are, the more they hide, and the harder they smile."
        </p>
        <ul class="memories">
          for i, memory in @mind.memories key i { <li>{recollection(memory)}</li> }
        </ul>
      </div>
    </div>
    <Conversation project={project} manager={manager} is_spelled_out={true}/>
  </Folder>
}

fn job_of(manager: Manager) -> Text {
  if manager.rank == :deputy { "Edits every memo" } else { "{manager.rank.title} · {manager.post}" }
}

// The three managers whom a mirror's news passes through.
pub view Chain(project: Project, mirror: Mirror) {
  <h3 class="eyebrow">"Its news passes through"</h3>
  <ol class="chain">
    for rank in Rank.all {
      manager = mirror.manager(rank)
      <li>
        <Nameplate manager={manager} fear={project.mind(manager).fear}/>
        <Conversation project={project} manager={manager} is_spelled_out={false}/>
      </li>
    }
  </ol>
}

view Conversation(project: Project, manager: Manager, is_spelled_out: Bool) {
  live words = project.this_weeks_words()

  <div class="conversation" tabindex="-1" aria-live="polite">
    if @words.first_where(word => word.manager == manager) is some(word) {
      <Answer word={word}/>
    } else {
      <p class="occasion">{occasion_text(project, manager)}</p>
      if @words.size < words_a_week {
        <Choices project={project} manager={manager} is_spelled_out={is_spelled_out}/>
      } else {
        <p class="muted">"You've had this week's two words."</p>
      }
    }
  </div>
}

fn occasion_text(project: Project, manager: Manager) -> Text {
  if project.caught_over(manager) is some(mirror) {
    return "Caught passing {mirror.label} as ready."
  }

  admitted = project.admitted_by(manager)
  if admitted.is_empty() {
    "Only good news has reached you."
  } else {
    "Sent bad news about {labels(admitted)}."
  }
}

view Choices(project: Project, manager: Manager, is_spelled_out: Bool) {
  live occasion = project.occasion(manager)

  <div class="choices" class.spelled-out={is_spelled_out}>
    for reaction in Reaction.all {
      docked = project.would_dock(manager, reaction)
      <button
        aria-label="{verb(reaction)} {manager.first_name}"
        on.click={session.play(:react(manager, reaction))}
      >
        <b>{verb(reaction)}</b>
        if is_spelled_out { <q>{directors_line(reaction, @occasion, docked > 0)}</q> }
        if docked > 0 { <small>"+{money(docked)}"</small> }
      </button>
    }
  </div>
}

view Answer(word: Word) {
  live treatment = word.treatment

  <p class="muted">
    "You: “{directors_line(@treatment.reaction, @treatment.occasion, word.docked > 0)}”"
  </p>
  <p class="reply">"“{reply(@treatment.reaction, @treatment.occasion)}”"</p>
  <p
    class="effect"
    class.worse={word.fear_after > word.fear_before}
    class.better={word.fear_after < word.fear_before}
  >
    {effect_of(word)}
    if word.docked > 0 { " You dock {money(word.docked)}." }
  </p>
}
