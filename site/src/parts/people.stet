// How a manager is shown wherever they're named.
import ../drawings/portrait { Portrait }
import ../rules/chart { Manager }
import ../rules/news { Fear, most_fear }
import ../words/letters { mood_of }

pub view Nameplate(manager: Manager, fear: Fear) {
  <span class="nameplate">
    <Portrait manager={manager} fear={fear}/>
    <span>
      <b>{manager.full_name()}</b>
      <small>"{manager.post} · {mood_of(fear).label}"</small>
    </span>
  </span>
}

pub view FearMeter(fear: Fear) {
  <p class="fear">
    <span class="pips" aria-hidden="true">
      for pip in 0..most_fear { <i class.lit={pip < fear}></i> }
    </span>
    "Fear {fear} of {most_fear}"
  </p>
}
