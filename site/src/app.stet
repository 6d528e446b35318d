import widgets/dialog
import widgets/toasts
import ./drawings/telescope { Gold }
import ./screens/briefing { Briefing }
import ./screens/desk { Desk }
import ./screens/inquiry { Inquiry }
import ./session

view Page() {
  <div class="dark">
    <Gold/>
    match session.project {
      some(project) => if project.debrief() is some(debrief) {
        <Inquiry debrief={debrief}/>
      } else {
        <Desk project={project}/>
      }
      none => <Briefing/>
    }
    <dialog.ConfirmDialog/>
    <toasts.ToastList/>
  </div>
}
