// A shortcut for speed, which changes no answer. Dimming asks about the night in every minute, but
// its date is slow to work out and often isn't needed. So that's done only for a list to look at,
// and at most once.
import time
import ./clauses { Clauses }
import ./date_lists { Dates }
import ./local_time { Reading }
import ./nights { night_of, night_of_spec }

// The date takes the reading's place. If the reading stayed the same throughout a loop, the
// compiler would work its date out ahead of that loop, needed or not.
pub type LazyNight = around(Reading) | dated(time.Date)

pub spec fn LazyNight.date_spec(self) -> time.Date {
  match self {
    :around(reading) => night_of_spec(reading)
    :dated(date) => date
  }
}

fn LazyNight.date(edit self) -> time.Date {
  claim result == @date_spec() == (old self).date_spec()

  date = match self {
    :around(reading) => night_of(reading)
    :dated(known) => known
  }

  self = :dated(date)
  date
}

pub fn LazyNight.is_chosen_by(edit self, clauses: Clauses) -> Bool {
  claim @date_spec() == (old self).date_spec()
  claim result == clauses.matches_spec(@date_spec())

  clauses.is_empty() or clauses.matches(@date())
}

pub fn LazyNight.is_in_any(edit self, lists: [Dates]) -> Bool {
  claim @date_spec() == (old self).date_spec()
  claim result == any dates in lists { dates.matches_spec(@date_spec()) }

  if lists.is_empty() { return false }
  date = @date()
  lists.any(dates => dates.matches(date))
}
