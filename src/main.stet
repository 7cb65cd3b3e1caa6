// The command: reads the engineer's settings from the command line, and prints the calendar.
import cli
import io
import system
import ./calendar { Year }
import ./date_lists { Dates }
import ./daylight_saving { DaylightSaving, Rule }
import ./dimming { Period, Plan }
import ./local_time { LocalClock, Offset, OffsetMinutes, minutes_per_day }
import ./photocell { Thresholds }
import ./request { Layout, Request }
import ./sun { Elevation, Latitude, Longitude, Place }
import ./timeline { Site }

type Shift = Int where 0 < it < minutes_per_day, "has to be from 1 to 1439"

// Prints a year of switching and dimming times for streetlights.
//
// A night runs from 12:00 on its date until 12:00 the next day, so the small hours belong to the
// night before: Saturday's 01:00 is in Friday's night.
//
// A --dim period may be followed by 'on WEEKDAYS', 'in DATES' and 'except DATES', each at most once
// and in that order. It's then in force only during nights that match on and in, and not except:
//
//     --dim '00:30-05:00=0 on Sun-Thu in 1 Oct-31 Mar except 26 Dec'
//
// WEEKDAYS has items such as Fri and Sun-Thu. DATES has items such as 24 Dec, 1 Oct-31 Mar and
// last Sat Aug (first to fourth or last, and not in a range). Items are separated by commas. A
// range includes both ends, and may wrap round the week or year.
//
// --csv prints the columns date,time,power,note: a row for the start of the year, and then one for
// each event. The power is a percentage, and the note is start, sun or dimming. Times are what the
// clock shows. If it shows one twice, the note adds the offset, as in 'dimming (UTC+01:00)'.
//
// Rows are in the order in which they happen. If a row's date and time aren't later than those of
// the row before, a warning on standard error gives its date, and the exit code is still 0. Don't
// sort that list or merge its rows. A list with no warning is safe to sort.
data Options {
  year: Year,            // from 1800 to 2200
  latitude: Latitude,    // negative for south
  longitude: Longitude,  // negative for west
  on: Elevation,         // lamps go on as the sun sinks below this; -0.833 is sunset
  off: Elevation?,       // lamps go off as the sun rises to this (default: the same as --on)
  utc_offset: Offset,    // of standard time, such as +01:00 or -05:00
  dst_start: Rule?,      // when clocks go forward, such as 'last Sun Mar 02:00' or '21 Mar 24:00'
  dst_end: Rule?,        // when they go back; both times are what clocks show before the change
  dst_shift: Shift?,     // how far they move (default: 60)
  plan_options: List<PlanOption>,
  csv: Bool,  // list the events for a spreadsheet, in place of the calendar
}

Options is cli.Cli {
  year as "--year YEAR"
  latitude as "--latitude DEGREES"
  longitude as "--longitude DEGREES"
  on as "--on DEGREES"
  off as "--off DEGREES"
  utc_offset as "--utc-offset OFFSET"
  dst_start as "--dst-start RULE"
  dst_end as "--dst-end RULE"
  dst_shift as "--dst-shift MINUTES"
}

// These share a list and stay as text, so that a refusal can quote the first wrong one of either.
type PlanOption =
  | dim(Text)       // such as 23:00-05:00=50; where periods overlap, the lowest power wins
  | undimmed(Text)  // nights on which no period is in force, such as '24 Dec,31 Dec'

PlanOption is cli.Cli {
  dim as "--dim START-END=PERCENT", undimmed as "--undimmed DATES"
}

fn Options.plan(self) -> Plan {
  var plan = Plan {}
  for option in @plan_options {
    match option {
      :dim(value) => plan.periods.push(read_value<Period>("--dim", value))
      :undimmed(value) => plan.undimmed.push(read_value<Dates>("--undimmed", value))
    }
  }

  plan
}

fn read_value<T: FromText>(option: Str, value: Str) -> T {
  T.read(value) else {
    // `unquoted_line` escapes invalid bytes, and every control character but a tab.
    message = "{option} '{value.replace("\t", "\\x09")}' {T.misfit}"
    fail cli.invalid("lamps", system.unquoted_line(message))
  }
}

fn Options.clock(self) -> LocalClock {
  if @dst_start is none and @dst_end is none and @dst_shift is none {
    return LocalClock { first: @utc_offset }
  }

  (some(start), some(end)) = (@dst_start, @dst_end)
    else fail cli.invalid("lamps", "daylight saving needs both --dst-start and --dst-end")
  minutes = OffsetMinutes.of(@utc_offset.minutes + (@dst_shift else 60))
    else fail cli.invalid("lamps", "daylight saving has to be less than 24 hours ahead of UTC")
  DaylightSaving { offset: Offset { minutes }, start, end }.clock(@utc_offset, @year) catch _ {
    fail cli.invalid("lamps", "--dst-start and --dst-end have to be at least a day apart")
  }
}

// The daylight saving that the options ask for, if they're complete and its offset is in range.
spec fn Options.saving(self) -> DaylightSaving? {
  minutes = @utc_offset.minutes + (@dst_shift else 60)
  if minutes >= 1440 { return none }
  DaylightSaving { offset: Offset { minutes }, start: try @dst_start, end: try @dst_end }
}

spec fn Options.has_one_offset(self) -> Bool {
  @dst_start is none and @dst_end is none and @dst_shift is none
}

fn Options.site(self) -> Site {
  // Clock rules are refused only if they're incomplete, out of range or too close together.
  claim succeeds
    == (@has_one_offset()
      or (@saving() is some(saving) and not saving.is_too_close(@utc_offset, @year)))

  claim if succeeds {
    identical(result.place, Place { latitude: @latitude, longitude: @longitude })
      and identical(result.thresholds, Thresholds { on: @on, off: @off else @on })
      and match @saving() {
        some(saving) => saving.governs(result.clock, @utc_offset, @year)
        none => result.clock.first == @utc_offset and result.clock.changes.size == 0
      }
  }

  Site {
    place: Place { latitude: @latitude, longitude: @longitude },
    thresholds: Thresholds { on: @on, off: @off else @on },
    clock: @clock(),
  }
}

fn Options.layout(self) -> Layout {
  // `reject_repeats` only covers the options that take a value.
  if Env.args().count(argument => argument == "--csv") > 1 {
    fail cli.invalid("lamps", "--csv was given twice")
  }

  if @csv { :list } else { :calendar }
}

// The order of these steps decides which of several mistakes is reported.
fn read_request() -> Request {
  options = cli.read<Options>("lamps", reject_repeats: true)
  plan = options.plan()
  layout = options.layout()
  site = options.site()
  Request { site, plan, year: options.year, layout }
}

fn main() -> u8 {
  request = read_request() catch e { return cli.report(e) }
  output = request.output()

  // The warnings come last, so that they don't scroll away, and even if only some text got out.
  exit_code = print(output.text)
  for warning in output.warnings { io.print_error(warning) }
  exit_code
}

// Returns the exit code.
fn print(output: Str) -> u8 {
  io.write_stdout(output) catch e {
    return io.report(3, "lamps: the calendar is incomplete: {e}")
  }

  0
}
