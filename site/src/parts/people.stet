// How a manager, or the committee's chair, is shown wherever they're named.
import ../drawings/portrait { ChairPortrait, Portrait }
import ../rules/chart { Manager }
import ../rules/news { Fear, most_fear }
import ../words/committee { chair_name }
import ../words/letters { mood_of }

pub view Nameplate(manager: Manager, fear: Fear) {
  <span class="nameplate">
    <Portrait manager={manager} fear={fear}/>
    <span>
      <b>{manager.full_name()}</b>
      <small>"{manager.post} · {mood_of(fear).label}"</small>
    </span>
  </span>
}

pub view FearMeter(fear: Fear) {
  <p class="fear">
    <span class="pips" aria-hidden="true">
      for pip in 0..most_fear { <i class.lit={pip < fear}></i> }
    </span>
    "Fear {fear} of {most_fear}"
  </p>
}

// The committee's chair, with what she's saying.
pub view Chair(children: view()) {
  <div class="chair">
    <ChairPortrait/>
    <p>
      <q>children()</q>
      <small><b>{chair_name}</b> " · Chair of the committee"</small>
    </p>
  </div>
}
