// The command line: its defaults, its help and all of its refusals.
import shlex
import server/scenarios
import ./commands { expect_refusal, output_of }

// All that's required, for a test to add its mistake to.
const without_offset = "--year 2027 --latitude 50 --longitude 15 --on -4"
const good_site = without_offset + " --utc-offset +01:00"

test "a number that's out of range is refused" with scenarios {
  (arguments, message) = each(
    ("--year 1799 --latitude 0 --longitude 0 --on 0", "--year: has to be from 1800 to 2200"),
    ("--year 2027 --latitude 90.1 --longitude 0 --on 0", "--latitude: has to be from -90 to 90"),
    ("--year 2027 --latitude 0 --longitude -181 --on 0", "--longitude: has to be from -180 to 180"),
    ("--year 2027 --latitude 0 --longitude 0 --on -91", "--on: has to be from -90 to 90"),
  )

  expect_refusal("--utc-offset +00:00 {arguments}", message)
}

const needs_both = "daylight saving needs both --dst-start and --dst-end"

test "clock rules that are incomplete or contradictory are refused" with scenarios {
  (arguments, message) = each(
    ("--dst-start '1 Apr 02:00'", needs_both),
    ("--dst-end '1 Oct 02:00'", needs_both),
    ("--dst-shift 30", needs_both),
    ("--dst-shift 0", "--dst-shift: has to be from 1 to 1439"),
    ("--utc-offset +02:00", "--utc-offset was given twice"),
    (
      "--dst-start '1 Apr 02:00' --dst-end '1 Apr 03:00'",
      "--dst-start and --dst-end have to be at least a day apart",
    ),
    (
      "--dst-start '1 Apr 02:00' --dst-end '1 Oct 02:00' --dst-shift 1380",
      "daylight saving has to be less than 24 hours ahead of UTC",
    ),
  )

  expect_refusal("{good_site} {arguments}", message)
}

test "a refusal prints no header for --csv" with scenarios {
  (arguments, message) = each(
    ("--csv --latitude 91", "--latitude: has to be from -90 to 90"),
    ("--csv --latitude 0 --dst-shift 30", needs_both),
    ("--csv --latitude 0 --csv", "--csv was given twice"),
    ("--csv=true --latitude 0", "--csv doesn't take a value"),
  )

  expect_refusal(
    "{arguments} --year 2027 --longitude 0 --on -4 --off -4 --utc-offset +00:00",
    message,
  )
}

test "29 February is refused in a clock rule, though a list of dates may have it" with scenarios {
  expect_refusal(
    "{good_site} --undimmed '29 Feb' --dst-start '29 Feb 02:00' --dst-end 'last Sun Oct 02:00'",
    "--dst-start {Rule.misfit}",
  )
}

test "of several mistakes, the kind decides which is reported, and not its place" with scenarios {
  (arguments, message) = each(
    ("--dim 23:00 --csv --csv --dst-shift 30 --off 91", "--off: has to be from -90 to 90"),
    (
      "--csv --csv --dst-shift 30 --undimmed '1\tJna' --dim 23:00",
      "--undimmed '1\\x09Jna' {Dates.misfit}",
    ),
    ("--dst-shift 30 --csv --csv", "--csv was given twice"),
  )

  expect_refusal("{good_site} {arguments}", message)
}

fn site_of(arguments: [Str]) -> Site { cli.parse<Options>("lamps", arguments).site() }

test "--off defaults to --on, and --dst-shift to an hour" {
  site = site_of([
    "--year=2027",
    "--latitude=-33.4",
    "--longitude=-70.7",
    "--on=-4",
    "--utc-offset=-04:00",
    "--dst-start=first Sat Sep 24:00",
    "--dst-end=first Sat Apr 24:00",
  ])

  expect site.thresholds == Thresholds { on: -4.0, off: -4.0 }
  expect site.clock.first == Offset { minutes: -180 }
}

test "a period that starts at 24:00 is refused with the reason" with scenarios {
  expect_refusal("{good_site} --dim 24:00-05:00=50", "--dim '24:00-05:00=50' {Period.misfit}")
  expect Period.misfit.contains("a start before 24:00")
}

// Each limit has the words that tell a user of it, and whether `value` keeps to it. A value that
// keeps to them all is accepted, and any other is refused in words that name each one it breaks.
fn expect_limits(option: Str, value: Str, limits: [(Str, Bool)]) {
  others = if option == "--utc-offset" { without_offset } else { good_site }
  var arguments = others.words().map(word => "{word}")
  arguments.push("{option}={value}")

  broken = limits.filter(((_, is_kept)) => not is_kept)
  _ = cli.parse<Options>("lamps", arguments.map(argument => argument[..])).plan() catch e {
    expect not broken.is_empty()
    for (words, _) in broken { expect "{e}".contains(words) }
    return
  }

  expect broken.is_empty()
}

// Times from 00:00 to 25:00, on both sides of each limit.
fn each_time() -> Int { each(0, 1, 300, 1439, 1440, 1441, 1500) }
fn written(minutes: Int) -> Text { "{(minutes / 60).zero_pad(2)}:{(minutes % 60).zero_pad(2)}" }

test "a period is accepted, or refused with the limits that it breaks" {
  (start, end, percent) = (each_time(), each_time(), each(0.0, 12.5, 100.0, 101.0))
  expect_limits("--dim", "{written(start)}-{written(end)}={percent}", [
    ("a start before 24:00", start < 1440),
    ("different", start != end),
    ("end up to 24:00", end <= 1440),
    ("whole", percent == percent.floor()),
    ("from 0 to 100", percent <= 100.0),
  ])
}

test "an offset is accepted, or refused with the limit that it breaks" {
  minutes = each_time()
  expect_limits("--utc-offset", "{each("+", "-")}{written(minutes)}", [
    ("under 24 hours", minutes < 1440),
  ])
}

test "a daylight saving rule is accepted, or refused with the limits that it breaks" {
  day = each("last Thu", "last Thursday", "last Thurs", "30", "31")
  (month, minutes) = (each("Sep", "September", "Sept"), each_time())
  expect_limits(each("--dst-start", "--dst-end"), "{day} {month} {written(minutes)}", [
    ("a day of every year", day != "31"),
    ("a time up to 24:00", minutes <= 1440),
    ("in full or in three letters", day != "last Thurs" and month != "Sept"),
  ])
}

test "dates are refused with the limit that they break" {
  (dates, words) = each(
    ("31 Apr", "real dates"),
    ("", "no empty item"),
    ("24 Dec,", "no empty item"),
    ("24 Dec 31 Dec", "separated by commas"),
    ("1 Sept", "in full or in three letters"),
    ("fifth Sat Aug", "first to fourth or last"),
    ("1 Oct-last Sun Mar", "not in a range"),
  )

  expect_limits("--undimmed", dates, [(words, false)])
  expect_limits("--dim", "23:00-05:00=50 {each("in", "except")} {dates}", [(words, false)])
}

test "clauses are refused with the limit that they break" {
  (clauses, words) = each(
    ("in 1 Oct-31 Mar on Fri", "in that order"),
    ("on Fri on Sat", "at most once"),
    ("on Fri,", "no empty item"),
    ("on Thurs", "in full or in three letters"),
    ("on weekends", "such as Fri or Sun-Thu"),
  )

  expect_limits("--dim", "23:00-05:00=50 {clauses}", [(words, false)])
}

test "a mistake in a list or a clause is refused, in words that quote the value" with scenarios {
  (before, option, value, after) = each(
    ("", "--undimmed", "31 Apr", ""),
    ("", "--dim", "23:00-05:00=50 in 1 Oct-31 Mar on Fri", ""),
    ("", "--dim", "23:00-05:00=50 in 1 Oct-last Sun Mar", ""),
    (
      "--dim 22:00-06:00=70",
      "--dim",
      "23:00-05:00=50 in 1 Mar,31 Apr",
      "--dim '01:00-04:00=0 on Fry'",
    ),
    ("--undimmed '24 Dec'", "--undimmed", "26 Dec,1 Jna", ""),
  )

  advice = if option == "--dim" { Period.misfit } else { Dates.misfit }
  expect advice.starts_with("has to be ")
  expect_refusal("{good_site} {before} {option} '{value}' {after}", "{option} '{value}' {advice}")
}

// Something that may be typed in a value, and how a refusal shows it.
table Piece  | typed: Str       | shown: Str {
  period     | "23:00-05:00=50" | "23:00-05:00=50"
  date       | "24 Dec"         | "24 Dec"
  space      | " "              | " "
  marks      | "'\"\\=ø"        | "'\"\\=ø"
  own_name   | "x--dim="        | "x--dim="
  line_break | "?\r\n"          | "?\\x0d\\x0a"
  color      | "\u{1b}[31m"     | "\\x1b[31m"
  not_utf8   | "\u{10feff}"     | "\\x\{ff}"
}

// One use of --dim or --undimmed. With no `mistake`, its value is a good one.
data Given { is_dim: Bool, is_joined: Bool, mistake: List<Piece>? }

fn Given.option(self) -> Str {
  if @is_dim { "--dim" } else { "--undimmed" }
}

fn Given.arguments(self) -> List<Text> {
  value: Text = match @mistake {
    some(pieces) => pieces.map(piece => "{piece.typed}").join("") + "!"
    none => if @is_dim { "23:00-05:00=50" } else { "24 Dec" }
  }

  if @is_joined { ["{@option()}={value}"] } else { ["{@option()}", value] }
}

test "a refusal quotes the first wrong value of either option, whole and on one line" (
  given: List<Given>,
) with scenarios {
  first = given.first_where(each => each.mistake is not none) else return
  shown = (first.mistake else []).map(piece => "{piece.shown}").join("")
  advice = if first.is_dim { Period.misfit } else { Dates.misfit }
  words = given.flat_map(each => each.arguments())
  expect_refusal(
    "{good_site} {shlex.join(words.map(word => word[..]))}",
    "{first.option()} '{shown}!' {advice}",
  )
}

test "a refusal escapes every control character" with scenarios {
  for code in 1..0xa0 {
    if 0x20 <= code < 0x7f { continue }
    typed = "{Char(u8(code))}"
    shown = typed.bytes.map(byte => "\\x{Int(byte).hex(2)}").join("")
    expect_refusal("{good_site} --undimmed '{typed}'", "--undimmed '{shown}' {Dates.misfit}")
  }
}

test "the help explains the clauses, and whose the small hours are" with scenarios {
  help = output_of("--help")
  for words in ["on WEEKDAYS", "in DATES", "except DATES", "--undimmed DATES", "Friday's night"] {
    expect help.contains(words)
  }
}

test "the help explains --csv" with scenarios {
  help = output_of("--help")
  for words in ["  --csv  ", "date,time,power,note", "dimming (UTC+01:00)", "a warning"] {
    expect help.contains(words)
  }
}
