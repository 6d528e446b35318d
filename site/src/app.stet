import widgets/dialog
import widgets/toasts
import ./drawings/telescope { Gold }
import ./screens/briefing { Briefing }
import ./screens/desk { Desk }
import ./session

view Page() {
  <div class="dark">
    <Gold/>
    match session.project {
      some(project) => <Desk project={project}/>
      none => <Briefing/>
    }
    <dialog.ConfirmDialog/>
    <toasts.ToastList/>
  </div>
}
