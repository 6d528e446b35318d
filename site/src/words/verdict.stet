// What the newspapers make of the first picture.
import ../rules/chart { Mirror }
import ../rules/debrief { Debrief }
import ./terms { labels }

pub data Verdict { headline: Text, story: Text }

const all_were_ready =
  "All mirrors were reported ready, and to general astonishment, all of them were."

pub fn verdict(debrief: Debrief) -> Verdict {
  // The paper never contradicts the record of hearings.
  claim if result.headline == "Nobody could have known" {
    every mirror: Mirror { not debrief.is_disclosed_flaw(mirror) }
  }

  claim if result.headline == "A perfect star" {
    (result.story == all_were_ready) == every hearing in debrief.hearings {
      hearing.disclosed.is_empty() and hearing.already_disclosed.is_empty()
    }
  }

  // A cover-up comes first. Then a bad picture names just the flaws that were disclosed.
  spec has_cover_up = any mirror: Mirror { debrief.is_covered_up(mirror) }
  spec told = Mirror.all.filter(mirror => debrief.is_disclosed_flaw(mirror))
  claim (result.headline == "The director knew") == has_cover_up
  claim (result.headline == "A perfect star") == (not has_cover_up and debrief.sharpness() == 100)
  claim (result.headline == "The committee was told")
    == (not has_cover_up and debrief.sharpness() < 45 and not told.is_empty())
  claim if result.headline == "The committee was told" {
    result.story
      == "The director disclosed {labels(told)}, and launched anyway. It's all in the minutes."
  }

  (cover_ups, disclosed) = (debrief.cover_ups(), debrief.disclosed_flaws())
  (headline, story): (Text, Text) = match debrief.sharpness() {
    _ if not cover_ups.is_empty() => (
      "The director knew",
      "The director passed {labels(cover_ups)} as ready, knowing better. The committee has kept the minutes, and the picture speaks for itself.",
    )
    100 if debrief.hearings.all(it => it.reports_all_ready()) => ("A perfect star", all_were_ready)
    100 => (
      "A perfect star",
      "The director reported trouble, and had it fixed. Historians are looking for a precedent.",
    )
    85..=99 => (
      "Nearly flawless",
      "Astronomers are thrilled, and have agreed not to look at one part of the picture.",
    )
    65..=84 => (
      "It's meant to be one star",
      "The agency says that the extra shapes are “an opportunity for software”.",
    )
    45..=64 => (
      "The costliest smudge in history",
      "An inquiry has been called. It has asked to see the memos.",
    )
    _ if not disclosed.is_empty() => (
      "The committee was told",
      "The director disclosed {labels(disclosed)}, and launched anyway. It's all in the minutes.",
    )
    else => (
      "Nobody could have known",
      "So says the agency. The engineers have kept copies of their notes.",
    )
  }

  Verdict { headline, story }
}
