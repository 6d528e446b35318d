// What a team's engineer writes on Monday, and says to a visitor. It's always the truth.
import ../rules/chart { Mirror }
import ../rules/news { Condition, Kind }
import ./reports { one_of }
import ./terms { Tone, tone_of }

table worry(kind: Kind, tone: Tone) -> Str {
  :scratch     | :hint or :minor => "There's a scratch in the gold. I hoped it was a hair. It isn't a hair."
  :scratch     | :serious        => "The scratch is longer than my hand, and the coating is lifting along it."
  :scratch     | :critical       => "The scratch runs from edge to edge. Every star will have a line through it."
  :warp        | :hint or :minor => "It bends when we chill it. I ran the test three times, and it bent three times."
  :warp        | :serious        => "The backing is warped, and it no longer springs back when it warms up."
  :warp        | :critical       => "It's twisted like a saddle. It rocks on the bench. I can't sleep."
  :haze        | :hint or :minor => "There's a mist on the coating that won't wipe off. I think it's underneath."
  :haze        | :serious        => "The haze is spreading. I used to be able to see my face in this."
  :haze        | :critical       => "The whole coating has gone milky. It's more of a plate than a mirror."
  :wrong_curve | :hint or :minor => "Our two gauges disagree about the curve, and I think we believed the wrong one."
  :wrong_curve | :serious        => "We're polishing it beautifully, to the wrong shape. Each day makes it worse."
  :wrong_curve | :critical       => "It focuses a yard behind the camera. No software is going to fix that."
  :stuck_motor | :hint or :minor => "The aiming motor clicks when it's cold. It didn't use to click."
  :stuck_motor | :serious        => "The motor jams unless someone taps it. There'll be nobody up there to tap it."
  :stuck_motor | :critical       => "The motor has seized. This mirror will stare at the wrong bit of sky for ever."
  :loose_mount | :hint or :minor => "Something rattled in the shake test. I think the glue in the mount is cracking."
  :loose_mount | :serious        => "I can get a fingernail into the crack in the mount. It nods when the door shuts."
  :loose_mount | :critical       => "The mount is held on by tape. My tape. It won't survive the rocket."
}

table plea(tone: Tone) -> Str {
  :hint or :minor => "It's cheap to fix now. Can someone pass this up?"
  :serious        => "The Director does know about this, surely?"
  :critical       => "I've written this every week. Is anybody reading these?"
}

const contentments: List<Text> = [
  "Fringes as straight as a ruler. We all went home on time.",
  "Nothing wrong with it. I checked twice, because that never happens.",
  "It's perfect. We take turns to look at it over lunch.",
  "All the tests passed. Somebody brought cake.",
  "No faults. It's the best thing I've ever made.",
]

pub fn remark(condition: Condition, mirror: Mirror, week: Int) -> Text {
  match condition {
    :sound => one_of(contentments, mirror, week)
    :faulty(trouble) => worry(trouble.kind, tone_of(trouble.severity))
    :in_repair(back) => "It's in pieces on the bench. We'll have it right by week {back}."
    :repaired => "Good as new. Thank you for listening."
  }
}

pub fn note(condition: Condition, mirror: Mirror, week: Int) -> Text {
  said = remark(condition, mirror, week)
  if condition is :faulty(trouble) { "{said} {plea(tone_of(trouble.severity))}" } else { said }
}
