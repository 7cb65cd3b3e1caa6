// Builds settings for the tests, mostly from the text that a user would type.
import time
import ./date_lists { Dates }
import ./daylight_saving { DaylightSaving, Rule }
import ./dimming { Period, Plan }
import ./local_time { LocalClock, Offset }
import ./photocell { Thresholds }
import ./sun { Elevation, Place }
import ./timeline { Site }

pub const utc = Offset { minutes: 0 }

pub fn rule(text: Str) -> Rule { Rule.read(text) else panic("that's a rule") }
pub fn dates(text: Str) -> Dates { Dates.read(text) else panic("those are dates") }

pub fn plan_of(periods: [Str], undimmed: [Str] = []) -> Plan {
  Plan {
    periods: periods.map(text => Period.read(text) else panic("that's a period")),
    undimmed: undimmed.map(text => dates(text)),
  }
}

// Fails if the rules are too close together.
pub fn clock_of(
  start: Str,
  end: Str,
  year: time.Year,
  standard: Offset = utc,
  summer: Offset = Offset { minutes: 60 },
) -> LocalClock {
  DaylightSaving { offset: summer, start: rule(start), end: rule(end) }.clock(standard, year)
}

pub fn site_at(
  latitude: F64,
  longitude: F64,
  on: Elevation = -4.0,
  off: Elevation = -4.0,
  clock: LocalClock = LocalClock { first: utc },
) -> Site {
  Site { place: Place { latitude, longitude }, thresholds: Thresholds { on, off }, clock }
}
