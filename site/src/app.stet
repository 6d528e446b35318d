import ./drawings/telescope { Gold }
import ./screens/briefing { Briefing }
import ./session
import ./words/terms { money }

view Page() {
  <div class="dark">
    <Gold/>
    match session.project {
      some(project) => <p>"Launch in week {project.launch_week}, with {money(project.reserve)}"</p>
      none => <Briefing/>
    }
  </div>
}
