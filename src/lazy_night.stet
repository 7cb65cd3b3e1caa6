// A shortcut for speed, which changes no answer. Dimming asks about the night in every minute, but
// its date is slow to work out and often isn't needed. So that's done only for a list to look at,
// and at most once.
import hint
import time
import ./clauses { Clauses }
import ./date_lists { Dates }
import ./local_time { Reading }
import ./nights { night_of, night_of_spec }

// The night that `reading` is in.
pub type LazyNight { pub readonly reading: Reading, known: time.Date? = none }
  claim if @known is some(date) { date == night_of_spec(@reading) }

pub fn LazyNight.new(reading: Reading) -> LazyNight { LazyNight { reading } }

fn LazyNight.date(edit self) -> time.Date {
  date = @known else work_out(@reading)
  @known = date
  date
}

fn work_out(reading: Reading) -> time.Date {
  hint.no_inline()  // Otherwise the compiler moves this ahead of a loop, and always does it.
  night_of(reading)
}

pub fn LazyNight.is_chosen_by(edit self, clauses: Clauses) -> Bool {
  claim @reading == old @reading and result == clauses.matches_spec(night_of_spec(@reading))

  clauses.is_empty() or clauses.matches(@date())
}

pub fn LazyNight.is_in_any(edit self, lists: [Dates]) -> Bool {
  claim @reading == old @reading
  claim result == any dates in lists { dates.matches_spec(night_of_spec(@reading)) }

  if lists.is_empty() { return false }
  date = @date()
  lists.any(dates => dates.matches(date))
}
