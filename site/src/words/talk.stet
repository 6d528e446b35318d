// What the director says to a manager, what they answer, and how they remember it.
import ../rules/mind { Memory, Occasion, Reaction }
import ../rules/news { Fear }
import ../rules/project { Word }

pub table verb(reaction: Reaction) -> Str {
  :praise  => "Praise"
  :forgive => "Forgive"
  :blame   => "Blame"
}

pub table past_tense(reaction: Reaction) -> Str {
  :praise  => "Praised"
  :forgive => "Forgave"
  :blame   => "Blamed"
}

pub table directors_line(reaction: Reaction, occasion: Occasion, docks: Bool) -> Str {
  :praise  | :good_news | _     => "This is just what I like to read."
  :praise  | :bad_news  | _     => "Thank you for telling me."
  :praise  | :caught    | _     => "You've kept everyone so calm."
  :forgive | :good_news | _     => "Whatever it is, I forgive you."
  :forgive | :bad_news  | _     => "These things happen."
  :forgive | :caught    | _     => "I know why you did it. Next time, tell me."
  :blame   | :good_news | _     => "I don't believe a word of this."
  :blame   | :bad_news  | _     => "How could you let this happen?"
  :blame   | :caught    | true  => "This is coming out of your budget."
  :blame   | :caught    | false => "You knew, and you stamped it Ready."
}

pub table reply(reaction: Reaction, occasion: Occasion) -> Str {
  :praise  | :good_news => "Then you shall have more of it."
  :praise  | :bad_news  => "Oh. I had my resignation all typed."
  :praise  | :caught    => "So that's how it's done here."
  :forgive | :good_news => "Thank you. For what, exactly?"
  :forgive | :bad_news  => "That's decent of you."
  :forgive | :caught    => "I will. What a weight off."
  :blame   | :good_news => "I'll make it more convincing."
  :blame   | :bad_news  => "You won't hear of anything like it again."
  :blame   | :caught    => "Understood. You won't find another."
}

table remembered_as(reaction: Reaction, occasion: Occasion) -> Str {
  :praise  | :good_news => "Praised for good news"
  :praise  | :bad_news  => "Thanked for bad news"
  :praise  | :caught    => "Praised for hiding a fault"
  :forgive | :good_news => "Forgiven for nothing"
  :forgive | :bad_news  => "Forgiven for bad news"
  :forgive | :caught    => "Forgiven for hiding a fault"
  :blame   | :good_news => "Blamed for nothing"
  :blame   | :bad_news  => "Blamed for bad news"
  :blame   | :caught    => "Blamed for hiding a fault"
}

pub fn recollection(memory: Memory) -> Text {
  match memory {
    :treated(it) => "{remembered_as(it.reaction, it.occasion)} in week {it.week}"
    :saw_pass(mirror, week) => "Saw you pass {mirror.label} as ready in week {week}"
  }
}

pub fn change_in_fear(before: Fear, after: Fear) -> Text {
  if after == before { return "Fear stays at {after}." }
  direction = if after > before { "rises" } else { "falls" }
  "Fear {direction} from {before} to {after}."
}

pub fn effect_of(word: Word) -> Text { change_in_fear(word.fear_before, word.fear_after) }
