// The director's desk, where each week is played.
import ../drawings/status_map { StatusMap }
import ../parts/memos { Memos }
import ../parts/people { Nameplate }
import ../rules/chart { Manager, Mirror }
import ../rules/project { Project }
import ./agenda { Agenda, MarginNote }
import ./audience { Audience }
import ./calendar { Calendar }
import ./committee_room { Minutes }
import ./workshop { Workshop }

pub view Desk(project: Project) {
  var open_mirror: Mirror? = none
  var open_manager: Manager? = none

  <div class="desk">
    <Calendar project={project}/>
    <div class="from-above" aria-live="polite">
      if project.hearings.last() is some(hearing) and hearing.week == project.week - 1 {
        <Minutes hearing={hearing}/>
      }
    </div>
    <aside>
      <StatusMap project={project} on.open={@open_mirror = value}/>
      <Agenda project={project}/>
    </aside>
    <main>
      <Memos key={project.week} inbox={project.inbox()} on.open={@open_mirror = value}>
        view person(manager) {
          <button
            class="person plain"
            id="person-{manager.name}"
            on.click={@open_manager = manager}
          >
            <Nameplate manager={manager} fear={project.mind(manager).fear}/>
          </button>
        }
        view margin(mirror) { <MarginNote project={project} mirror={mirror}/> }
      </Memos>
    </main>
    if @open_manager is some(manager) {
      <Audience project={project} manager={manager} on.close={@open_manager = none}/>
    }
    if @open_mirror is some(mirror) {
      <Workshop project={project} mirror={mirror} on.close={@open_mirror = none}/>
    }
  </div>
}
