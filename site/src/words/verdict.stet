// What the newspapers make of the first picture.
import ../rules/chart { Mirror }
import ./terms { labels }

pub data Verdict { headline: Text, story: Text }

pub fn verdict(sharpness: Int, cover_ups: [Mirror]) -> Verdict {
  if not cover_ups.is_empty() {
    return Verdict {
      headline: "The director knew",
      story: "The director passed {labels(cover_ups)} as ready, knowing better. The committee has kept the minutes, and the picture speaks for itself.",
    }
  }

  (headline, story) = match sharpness {
    100 => (
      "A perfect star",
      "All mirrors were reported ready, and to general astonishment, all of them were.",
    )
    85..=99 => (
      "Nearly flawless",
      "Astronomers are thrilled, and have agreed not to look at one part of the picture.",
    )
    65..=84 => (
      "It's meant to be one star",
      "The agency says that the extra shapes are “an opportunity for software”.",
    )
    45..=64 => (
      "The costliest smudge in history",
      "An inquiry has been called. It has asked to see the memos.",
    )
    else => (
      "Nobody could have known",
      "So says the agency. The engineers have kept copies of their notes.",
    )
  }

  Verdict { headline, story }
}
