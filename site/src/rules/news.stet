// What can be said about a mirror, and how a manager improves it before passing it on.

pub type Kind = scratch | warp | haze | wrong_curve | stuck_motor | loose_mount
pub type Severity = Int where 0 <= it <= 100

pub const most_fear = 10
pub type Fear = Int where 0 <= it <= most_fear

// A manager who has talked a fault down to less than this leaves it out altogether.
pub const worth_a_mention = 8

// Below this, a memo stamps the mirror "Ready", and only hints at the fault.
pub const worth_admitting = 20

pub data Trouble { kind: Kind, severity: Severity }

// The state of a mirror, or what somebody says it is.
pub type Condition = sound | faulty(Trouble) | in_repair(back_in_week: Int) | repaired

pub fn Condition.trouble(self) -> Trouble? {
  if self is :faulty(trouble) { trouble } else { none }
}

pub fn Condition.severity(self) -> Severity {
  if self is :faulty(trouble) { trouble.severity } else { 0 }
}

pub fn Condition.admits_trouble(self) -> Bool { @severity() >= worth_admitting }

// Everyone trims a little. Fear adds a fixed cut, and also a share of the severity.
pub fn soften(heard: Severity, fear: Fear) -> Severity {
  claim if heard > 0 { result < heard } else { result == 0 }

  // Somebody with nothing to fear passes on nearly all of it.
  claim if fear == 0 { result >= heard - 3 }

  cut = 1 + fear + heard * (fear + 1) / 40
  max(heard - cut, 0)
}

pub proof fn fear_never_helps(heard: Severity, calmer: Fear, more_afraid: Fear) {
  require calmer < more_afraid
  claim soften(heard, more_afraid) < soften(heard, calmer) or soften(heard, calmer) == 0
  claim soften(heard, more_afraid) <= soften(heard, calmer)
}

// Worse news loses at least as much in the telling, but never ends up sounding better.
pub proof fn worse_news_is_trimmed_more(milder: Severity, worse: Severity, fear: Fear) {
  require milder <= worse
  claim worse - soften(worse, fear) >= milder - soften(milder, fear)
  claim soften(worse, fear) >= soften(milder, fear)

  // The severity always counts, so much worse news loses more.
  claim if worse >= milder + 40 { worse - soften(worse, fear) > milder - soften(milder, fear) }
}

// What a manager says after hearing this from the level below. The director signs for each repair,
// so there's no point in hiding one.
pub fn retell(heard: Condition, fear: Fear) -> Condition {
  spec softened = soften(heard.severity(), fear)
  claim result.severity() == if softened < worth_a_mention { 0 } else { softened }

  // Nobody invents a fault, swaps one for another, or says that it's been repaired.
  claim match heard {
    :faulty(trouble) => result == :sound or result.trouble()?.kind == trouble.kind
    else => result == heard
  }

  :faulty(trouble) = heard else return heard
  severity = soften(trouble.severity, fear)
  if severity < worth_a_mention { :sound } else { :faulty(Trouble { ..trouble, severity }) }
}
