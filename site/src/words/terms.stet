// The words that the whole page uses for money, dates and the state of a mirror.
import time
import zone
import ../rules/chart { Mirror }
import ../rules/news { Condition, Kind, Severity, worth_admitting }
import ../rules/project { Refusal }

pub fn money(millions: Int) -> Text { "${millions}M" }

const first_monday = time.Date { year: 2031, month: 1, day: 6 }

fn date_in(week: Int, days_after_monday: Int) -> Text {
  day = first_monday.plus_days(7 * (week - 1) + days_after_monday) else panic("no such date")
  zone.format("%-d %B", day.start_of_day())
}

// Memos arrive on Mondays, and rockets leave on Fridays.
pub fn monday_of(week: Int) -> Text { date_in(week, 0) }
pub fn friday_of(week: Int) -> Text { date_in(week, 4) }

// Joins names as in "A1, B1 and C1".
pub fn listed(names: [Str]) -> Text {
  last = names.last() else return ""
  if names.size == 1 { last } else { "{names[..names.size - 1].join(", ")} and {last}" }
}

pub fn labels(mirrors: [Mirror]) -> Text { listed(mirrors.map(mirror => mirror.label)) }

// How gravely a fault is spoken of.
pub type Tone = hint | minor | serious | critical

pub fn tone_of(severity: Severity) -> Tone {
  if severity < worth_admitting { return :hint }
  if severity < 35 { return :minor }
  if severity < 60 { :serious } else { :critical }
}

pub table Stamp | label: Str {
  ready         | "Ready"
  minor         | "Minor"
  serious       | "Serious"
  critical      | "Critical"
  in_repair     | "In repair"
  repaired      | "Repaired"
}

pub fn stamp_of(condition: Condition) -> Stamp {
  claim (result is :minor | :serious | :critical) == condition.admits_trouble()
  claim (result == :ready) == (condition is :sound | :faulty(_) and condition.severity() < 20)

  match condition {
    :sound => :ready
    :in_repair(_) => :in_repair
    :repaired => :repaired
    :faulty(trouble) => match tone_of(trouble.severity) {
      :hint => :ready
      :minor => :minor
      :serious => :serious
      :critical => :critical
    }
  }
}

pub table name_of(kind: Kind) -> Str {
  :scratch     => "Scratch"
  :warp        => "Warp"
  :haze        => "Haze"
  :wrong_curve => "Wrong curve"
  :stuck_motor => "Stuck motor"
  :loose_mount => "Loose mount"
}

pub fn finding(condition: Condition) -> Text {
  match condition {
    :sound => "Nothing wrong"
    :faulty(trouble) => "{name_of(trouble.kind)}, severity {trouble.severity}"
    :in_repair(back) => "In repair until week {back}"
    :repaired => "Fully repaired"
  }
}

pub fn explain(refusal: Refusal) -> Text {
  match refusal {
    :visit_used => "You've made this week's visit."
    :launch_is_due => "It's the week of the launch."
    :no_fault_known => "You know of nothing to repair there."
    :too_costly(bill) => "The real bill would be {money(bill)}, which is more than your reserve."
    :no_later_date => "There's no later date to be had."
    :no_words_left => "You've had this week's words."
    :already_spoken_to => "You've already spoken this week."
    :hearing_is_due => "The committee is waiting to hear from you."
    :no_hearing => "The committee isn't sitting this week."
    :not_open_to_pass => "The committee isn't asking about that mirror."
    :too_early => "The rocket isn't here yet."
    :has_launched => "The telescope has gone."
    :game_has_changed => "The game has changed in another tab, so nothing was done."
  }
}
