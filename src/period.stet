// The days that the owner asked about, and which of them are recent.
import time { Date, DayNumber }

pub const week = 7

// The advice is as of `until`.
pub data Period { since: Date?, until: Date }

pub fn Period.first_day(self) -> DayNumber? { @since?.day_number() }

pub fn Period.last_day(self) -> DayNumber { @until.day_number() }

pub fn Period.has(self, day: DayNumber) -> Bool {
  date = Date.from_day_number(day)
  date <= @until and not (@since is some(since) and date < since)
}

pub spec fn Period.includes(self, day: DayNumber) -> Bool {
  date = Date.from_day_number(day)
  (@since else date) <= date <= @until
}

// A report counts by its last day, so it may begin before --since. Returns the first of the days
// from `day` on that --since doesn't leave out.
pub fn Period.first_from(self, day: DayNumber) -> DayNumber { max(day, @first_day() else day) }

// Returns whether one of the period's days is among its last seven.
pub fn Period.is_recent(self, day: DayNumber) -> Bool { is_in_week_to(@last_day(), day) }

// Returns whether `day`, which is no later than `last`, is among the seven that end with that.
pub fn is_in_week_to(last: DayNumber, day: DayNumber) -> Bool { last - day < week }

test is_in_week_to {
  10, 10 => true
  10, 4  => true
  10, 3  => false
}
