// How a manager is shown wherever they're named.
import ../drawings/portrait { Portrait }
import ../rules/chart { Manager }
import ../rules/news { Fear }
import ../words/letters { mood_of }

pub view Nameplate(manager: Manager, fear: Fear) {
  <span class="nameplate">
    <Portrait manager={manager} fear={fear}/>
    <span>
      <b>{manager.full_name()}</b>
      <small>"{manager.post} · {mood_of(fear).label}"</small>
    </span>
  </span>
}
