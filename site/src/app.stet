// A game about directing a space telescope, in which bad news improves on its way up.
import widgets/dialog
import widgets/toasts
import ./drawings/telescope { Gold }
import ./screens/briefing { Briefing }
import ./screens/desk { Desk }
import ./screens/inquiry { Inquiry }
import ./screens/liftoff { Liftoff }
import ./session

view Page() {
  <div class="dark">
    <Gold/>
    <Screen/>
    <dialog.ConfirmDialog/>
    <toasts.ToastList/>
  </div>
}

view Screen() {
  match session.project {
    none => <Briefing/>
    some(project) => match project.debrief() {
      none => <Desk project={project}/>
      some(_) if liftoff.climb.running => <Liftoff/>
      some(debrief) => <Inquiry debrief={debrief}/>
    }
  }
}
