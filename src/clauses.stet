// The clauses that choose a dimming period's nights.
import time
import ./date_lists { Dates }
import ./weekday_lists { Weekdays }

// A period's `on`, `in` and `except`. With none of them, it's for every night.
pub data Clauses { on: Weekdays? = none, during: Dates? = none, except: Dates? = none }

// Each clause has a space before it, to follow a period.
pub Clauses is Shown {
  fn text(self) -> Text {
    var text = ""
    if @on is some(weekdays) { text.add(" on {weekdays}") }
    if @during is some(dates) { text.add(" in {dates}") }
    if @except is some(dates) { text.add(" except {dates}") }
    text
  }
}

// Reads one clause or more. One that's repeated or out of order ends up in another's list, which is
// then refused.
pub fn parse_clauses(text: Str) -> Clauses? {
  spaced = " {text.lower_ascii().words().list().join(" ")}"
  (before_except, except) = spaced.cut_text(" except ")
  (before_in, during) = before_except.cut_text(" in ")
  (before_on, on) = before_in.cut_text(" on ")
  if not before_on.is_empty() { return none }

  var clauses = Clauses {}
  if on is some(list) { clauses.on = try Weekdays.read(list) }
  if during is some(list) { clauses.during = try Dates.read(list) }
  if except is some(list) { clauses.except = try Dates.read(list) }
  clauses
}

pub fn Clauses.is_empty(self) -> Bool { @on is none and @during is none and @except is none }

// The night matches `on` and `in`, where they're given, and doesn't match `except`.
pub spec fn Clauses.matches_spec(self, night: time.Date) -> Bool {
  (if @on is some(weekdays) { weekdays.matches_spec(night) })
    and (if @during is some(dates) { dates.matches_spec(night) })
    and if @except is some(excepted) { not excepted.matches_spec(night) }
}

pub fn Clauses.matches(self, night: time.Date) -> Bool {
  claim result == @matches_spec(night)

  if @on is some(weekdays) and not weekdays.matches(night) { return false }
  if @during is some(dates) and not dates.matches(night) { return false }
  not (@except is some(excepted) and excepted.matches(night))
}
