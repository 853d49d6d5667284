// The days that can be looked back on.
import ./season { Season, rains_start, year_length }

// Bare brick is stop 0. Then each year has one stop as its rains begin, and one as it ends.
pub data Stop { number: Size }

pub const bare_brick = Stop { number: 0 }

// This is the year of the stop's last coat, so it's 0 for bare brick.
pub fn Stop.year(self) -> Int { (@number + 1) / 2 }
pub fn Stop.years_ended(self) -> Int { @number / 2 }
pub fn Stop.is_before_rains(self) -> Bool { @number % 2 == 1 }

pub spec fn Stop.date(self) -> Int {
  if @is_before_rains() { @year() * year_length + rains_start } else { (@year() + 1) * year_length }
}

pub fn before_rains(year: Int) -> Stop {
  require year >= 1
  claim result.date() == year * year_length + rains_start

  Stop { number: 2 * year - 1 }
}

pub fn latest(today: Season) -> Stop {
  // The stops up to this one are just those that have come.
  claim every stop: Stop {
    (stop.number <= result.number) == (stop.date() <= today.date())
  }

  Stop { number: 2 * (today.year - 1) + (if today.tick >= rains_start { 1 } else { 0 }) }
}

pub fn Stop.has_come(self, today: Season) -> Bool { @number <= latest(today).number }
