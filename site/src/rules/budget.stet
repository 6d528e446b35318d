// What things cost, in millions. Whatever is left over pays for observing.
import ./fault { last_polishing_week, last_week }
import ./mind { Occasion, Reaction }

pub const budget = 190
pub const cost_of_a_booked_week = 4
pub const cost_of_a_delay = 7

pub type LaunchWeek = Int where last_polishing_week <= it <= last_week

pub fn reserve_after_booking(launch_week: LaunchWeek) -> Int {
  budget - cost_of_a_booked_week * launch_week
}

// Blame pays at once: a manager with a fault to answer for has their budget docked.
pub table docked_for(reaction: Reaction, occasion: Occasion) -> Int {
  :blame | :bad_news or :caught => 3
  _      | _                    => 0
}
