// A game about directing a space telescope, in which bad news improves on its way up.
import widgets/dialog
import widgets/toasts
import ./drawings/telescope { Gold }
import ./parts/left_out { LeftOut }
import ./save
import ./screens/briefing { Briefing }
import ./screens/desk { Desk }
import ./screens/inquiry { Inquiry }
import ./screens/liftoff { Liftoff }
import ./session

// Nothing launches the telescope, pays for a delay or puts a game away until the player says yes.
claim before session.play_as_seen(move, _) {
  if move is :launch | :delay_launch { dialog.confirm returned true }
}

claim before session.leave(_) { dialog.confirm returned true }

claim never uses Storage.set except [
  session.start,
  session.play_as_seen,
  session.leave,
  save.give_way_to_the_save,
]

// The game can change while a question is open. Only this asks one, as it notes what it's about,
// and the yes is used for just that game.
claim never uses dialog.confirm except [session.ask]

claim before session.play_as_seen(move, seen) {
  if move is :launch | :delay_launch { session.ask returned some(seen) }
}

claim before session.leave(seen) { session.ask returned some(seen) }

// On a phone, each new screen would otherwise open part of the way down.
task start_at_the_top {
  restart on session.project?.has_launched

  Window.scroll_to("top")
}

view Page() {
  <div class="dark" id="top">
    <Gold/>
    // Another tab can swap the telescope, and then nothing that was picked or open still applies.
    <Screen key={session.seed}/>
    <dialog.ConfirmDialog/>
    <toasts.ToastList/>
  </div>
}

view Screen() {
  var moves_dismissed = 0

  if session.moves_left_out > @moves_dismissed and not liftoff.climb.running {
    <LeftOut count={session.moves_left_out} on.dismiss={@moves_dismissed = session.moves_left_out}/>
  }

  // Dropping moves can take the weeks back, past one that was picked or had its hearing open.
  match session.project {
    none => <Briefing/>
    some(project) => match project.debrief() {
      none => <Desk key={save.drops} project={project}/>
      some(_) if liftoff.climb.running => <Liftoff/>
      some(debrief) => <Inquiry key={save.drops} debrief={debrief}/>
    }
  }
}
