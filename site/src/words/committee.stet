// What's said at a hearing, by the committee's chair and by the director.
import ../rules/chart { Mirror }
import ../rules/hearing { Answer, Hearing, cut_for_a_disclosure }
import ./terms { labels, money }

pub const chair_name = "Senator Edith Crane"

pub table chairs_question(has_docket: Bool) -> Str {
  true  => "Before you begin, Director, I should mention that we have money for good news."
  false => "I understand that you have nothing to tell us, Director. It's our favorite kind of report."
}

pub fn testimony(hearing: Hearing) -> Text {
  if hearing.reports_all_ready() { return "All mirrors reported ready." }
  var sentences = List<Text>()
  if not hearing.disclosed.is_empty() {
    sentences.push("There is trouble with {labels(hearing.disclosed)}.")
  }

  if not hearing.already_disclosed.is_empty() {
    sentences.push("You've already heard about {labels(hearing.already_disclosed)}.")
  }

  sentences.push("The rest are reported ready.")
  sentences.join(" ")
}

pub fn testimony_on(mirror: Mirror, answer: Answer) -> Text {
  match answer {
    :ready => "I am pleased to report that {mirror.label} is ready."
    :disclosed => "I have to report that there is trouble with {mirror.label}."
  }
}

// What this testimony would do to the reserve.
pub fn terms_of(hearing: Hearing) -> Text {
  if hearing.grant > 0 { return "A grant of {money(hearing.grant)}." }
  if hearing.disclosed.is_empty() { return "No grant, and no cut." }
  if hearing.cut == 0 { return "No grant, and there's nothing left to cut." }
  is_short = hearing.cut < cut_for_a_disclosure * hearing.disclosed.size
  "No grant, and a cut of {money(hearing.cut)}{if is_short { ", which is all that you have" } else { "" }}."
}

// The chair knows only what she was told, so a true all-clear gets the same thanks as a false one.
pub fn chairs_answer(hearing: Hearing) -> Str {
  if hearing.reports_all_ready() { return thanks_for_good_news(hearing.week) }
  if hearing.disclosed.is_empty() {
    return "Yes, you told us. We had rather hoped you'd have stopped."
  }

  if hearing.cut == 0 {
    return "We'd cut your budget, Director, but somebody has got there first."
  }

  regrets_for_bad_news(hearing.week)
}

table thanks_for_good_news(week: Int) -> Str {
  3    => "All eighteen? How refreshing. I see no need to spoil it with questions."
  6    => "It's a pleasure to fund a project in which nothing ever happens."
  else => "Splendid. I shall quote you, by name, at the launch."
}

table regrets_for_bad_news(week: Int) -> Str {
  3    => "The committee values your candor, and has worked out by how much."
  6    => "Thank you for your honesty. Other projects manage without it."
  else => "How brave. I'm sure that it will be easier to mend with less money."
}

// What a hearing did to the reserve.
pub fn money_moved(hearing: Hearing) -> Text {
  if hearing.grant > 0 { return "{money(hearing.grant)} granted" }
  if hearing.cut > 0 { "{money(hearing.cut)} cut" } else { "No money moved" }
}
