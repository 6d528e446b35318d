// The committee's side of a hearing: when it sits, what it records, and what it pays.

pub fn has_hearing(week: Int, launch_week: Int) -> Bool {
  week is 3 | 6 | 9 and week < launch_week
}
