// What things cost, in millions. Whatever is left over pays for observing.
import ./fault { last_polishing_week, last_week }
import ./mind { Occasion, Reaction }

pub const budget = 190
pub const cost_of_a_booked_week = 4
pub const cost_of_a_delay = 7

pub type LaunchWeek = Int where last_polishing_week <= it <= last_week

pub fn reserve_after_booking(launch_week: LaunchWeek) -> Int {
  budget - cost_of_a_booked_week * launch_week
}

// Whether a mirror that's being repaired will make the launch, or could be waited for.
pub type Timing = in_time | needs_delay | delay_too_costly | after_last_date

pub fn timing_of(back_in_week: Int, launch_week: LaunchWeek, reserve: Int) -> Timing {
  if back_in_week <= launch_week { return :in_time }
  if back_in_week > last_week { return :after_last_date }
  cost = cost_of_a_delay * (back_in_week - launch_week)
  if cost <= reserve { :needs_delay } else { :delay_too_costly }
}

// Blame pays at once: a manager with a fault to answer for has their budget docked. In the week of
// the launch it would be free money, since no memo follows it.
pub table docked_for(reaction: Reaction, occasion: Occasion, is_launch_week: Bool) -> Int {
  :blame | :bad_news or :caught | false => 3
  _      | _                    | _     => 0
}
