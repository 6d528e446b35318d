// The parts of the memos that aren't about one mirror, whose tone shows their author's mood.
import ../rules/bulletin { Inbox }
import ../rules/chart { Manager, Mirror, deputy }
import ../rules/news { Fear }
import ./terms { stamp_of }

pub table Mood | label: Str {
  frank        | "Frank"
  careful      | "Careful"
  upbeat       | "Upbeat"
  beaming      | "Beaming"
}

pub table mood_of(fear: Fear) -> Mood {
  0..=2 => :frank
  3..=5 => :careful
  6..=8 => :upbeat
  else  => :beaming
}

pub fn headline(inbox: Inbox) -> Text {
  ready = Mirror.all.count(mirror => stamp_of(inbox.says(mirror)) is :ready | :repaired)
  if ready == Mirror.all.size {
    "All mirrors reported ready."
  } else {
    "{ready} of 18 mirrors reported ready."
  }
}

table covering_lines(mood: Mood) -> List<Text> {
  :frank   => [
    "I've passed these on much as I got them. I can't vouch for what I got.",
    "I took out my own adjectives. The rest belong to the wings.",
    "If anything here sounds odd, I'd go and look at it.",
  ]
  :careful => [
    "I've tidied the wings' summaries a little, for clarity.",
    "The overall picture is, on balance, encouraging.",
    "I've spared you some of the technical detail.",
  ]
  :upbeat  => [
    "Another strong week! No need to trouble yourself with a visit.",
    "The word I keep hearing in the corridors is “momentum”.",
    "I've taken the liberty of ordering the commemorative mugs.",
  ]
  :beaming => [
    "Everything is wonderful, Director, and all thanks to your leadership.",
    "I have never been happier, and nor have the mirrors.",
    "The workshops are being repainted, so please don't go down there.",
  ]
}

pub fn covering_line(inbox: Inbox) -> Text {
  lines = covering_lines(mood_of(inbox.fear(deputy)))
  lines[(inbox.week - 1) % lines.size]
}

table openings(mood: Mood, has_trouble: Bool) -> List<Text> {
  :frank   | false => ["This is all that the bays told me.", "No alarms have reached my desk.", "Quiet, as far as I know."]
  :frank   | true  => ["We have a problem. See below.", "Bad news, and you should have it.", "Please read this one."]
  :careful | false => ["Work proceeds in line with the plan.", "A steady week in both bays.", "Nothing calls for your attention."]
  :careful | true  => ["Progress is real, if uneven.", "A mixed but instructive week.", "There is room for improvement."]
  :upbeat  | false => ["Another excellent week!", "Delighted to share our progress.", "We go from strength to strength."]
  :upbeat  | true  => ["A week rich in learning!", "So much to celebrate, on the whole.", "Nearly all of it is good news!"]
  :beaming | false => ["Our best week ever, again!", "Words can't express how well it's going.", "Perfection, Director. Perfection."]
  :beaming | true  => ["A triumph, with footnotes!", "Please focus on the successes!", "It was like this when I got here!"]
}

pub fn opening(head: Manager, inbox: Inbox) -> Text {
  has_trouble = head.mirrors().any(mirror => inbox.says(mirror).admits_trouble())
  lines = openings(mood_of(inbox.fear(head)), has_trouble)
  lines[(inbox.week + Int(head)) % lines.size]
}
