// How each rank of manager words what they pass on. A sentence is composed from what its author
// says and not from the truth, so it can't give away more than they meant it to.
import ../rules/chart { Mirror, Rank }
import ../rules/news { Condition, Kind }
import ./terms { Tone, tone_of }

table described(kind: Kind, tone: Tone) -> Str {
  :scratch     | :hint     => "a richly detailed surface"
  :scratch     | :minor    => "a faint mark on the gold"
  :scratch     | :serious  => "a scratch across the coating"
  :scratch     | :critical => "a gouge from edge to edge"
  :warp        | :hint     => "a shape all its own"
  :warp        | :minor    => "a slight bend"
  :warp        | :serious  => "a warp in the backing"
  :warp        | :critical => "a twist you can see from the door"
  :haze        | :hint     => "a soft, flattering glow"
  :haze        | :minor    => "a light bloom on the coating"
  :haze        | :serious  => "a haze over half its face"
  :haze        | :critical => "a coating that has turned to milk"
  :wrong_curve | :hint     => "an independent focus"
  :wrong_curve | :minor    => "a small offset in focus"
  :wrong_curve | :serious  => "the wrong curve"
  :wrong_curve | :critical => "a curve too wrong to focus"
  :stuck_motor | :hint     => "a remarkably still motor"
  :stuck_motor | :minor    => "a stiff motor"
  :stuck_motor | :serious  => "a motor that keeps jamming"
  :stuck_motor | :critical => "a motor that has seized solid"
  :loose_mount | :hint     => "added freedom of movement"
  :loose_mount | :minor    => "a little play in its mount"
  :loose_mount | :serious  => "a crack in its mount"
  :loose_mount | :critical => "a mount that is coming apart"
}

// These go in the same sentences as the hints do, so that a hint takes some reading to find.
const compliments: List<Text> = [
  "a fine gold finish", "a clean test sheet", "time to spare", "its paperwork in order",
  "full marks from inspection", "no open actions", "every figure on target",
]

const ways_to_be_ready: List<Text> = [
  "Ready, with", "Signed off with", "On track, with", "Good to go, with", "Looking well, with",
]

// Varies the wording from line to line and from week to week, but never by chance.
pub fn one_of(choices: [Text], mirror: Mirror, week: Int) -> Text {
  choices[(Int(mirror) * 3 + week * 2).floor_mod(choices.size)]
}

pub fn report(rank: Rank, said: Condition, mirror: Mirror, week: Int) -> Text {
  opening = one_of(ways_to_be_ready, mirror, week)
  match said {
    :sound => match rank {
      :supervisor => "Nothing to report from the bench."
      :head => "The bay has raised no issues."
      :deputy => "{opening} {one_of(compliments, mirror, week)}."
    }
    :in_repair(back) => "In the shop on your order, until week {back}."
    :repaired => "Repaired, and passed its tests."
    :faulty(trouble) => {
      tone = tone_of(trouble.severity)
      fault = described(trouble.kind, tone)
      match rank {
        :supervisor => bay_report(tone, fault)
        :head => wing_summary(tone, fault)
        :deputy => memo_line(tone, fault, opening)
      }
    }
  }
}

fn bay_report(tone: Tone, fault: Str) -> Text {
  match tone {
    :hint => "Passed inspection. The team, who are perfectionists, mention {fault}."
    :minor => "Inspection turned up {fault}. The team is fussing, but it could do with a look."
    :serious => "Failed inspection, with {fault}. We could use money and bench time."
    :critical => "Work has stopped. It has {fault}, and I don't see how it can fly."
  }
}

fn wing_summary(tone: Tone, fault: Str) -> Text {
  match tone {
    :hint => "Broadly within tolerance, noting {fault}."
    :minor => "The bay is monitoring {fault}. No effect on the schedule is foreseen."
    :serious => "The bay has escalated {fault}. Some might think a repair prudent."
    :critical => "I must advise you of {fault}. I am unable to certify it."
  }
}

fn memo_line(tone: Tone, fault: Str, opening: Str) -> Text {
  match tone {
    :hint => "{opening} {fault}."
    :minor => "Very nearly ready, but for {fault}."
    :serious => "Facing a challenge, namely {fault}."
    :critical => "I regret to report {fault}."
  }
}
