import tzdata
import ./samples { clock_of, rule }

fn offset(text: Str) -> Offset { Offset.read(text) else panic("that's an offset") }

test "names may be short or long, in either case" {
  expect "{rule("LAST sun mar 2:00")}" == "last Sun Mar 02:00"
  expect "{rule(" second  Sunday November 24:00 ")}" == "second Sun Nov 24:00"
  expect "{rule("21 Mar 00:00")}" == "21 Mar 00:00"
}

test "a rule reads back as it's printed" (generated: Rule) {
  expect Rule.read("{generated}") == generated
}

test "a malformed rule, or a day that some years lack, is refused" {
  text = each(
    "",
    "Mar 02:00",
    "last Sun Mar",
    "last Sun Ma 02:00",
    "last Su Mar 02:00",
    "last Sun Mar 25:00",
    "fifth Sun Mar 02:00",
    "the last Sun Mar 02:00",
    "0 Mar 02:00",
    "31 Apr 02:00",
    "29 Feb 02:00",
  )

  expect Rule.read(text) is none
}

table Town  | zone: Str             | standard: Str | summer: Str | start: Str             | end: Str {
  london    | "Europe/London"       | "+00:00"      | "+01:00"    | "last Sun Mar 01:00"   | "last Sun Oct 02:00"
  st_johns  | "America/St_Johns"    | "-03:30"      | "-02:30"    | "second Sun Mar 02:00" | "first Sun Nov 02:00"
  havana    | "America/Havana"      | "-05:00"      | "-04:00"    | "second Sun Mar 00:00" | "first Sun Nov 01:00"
  santiago  | "America/Santiago"    | "-04:00"      | "-03:00"    | "first Sat Sep 24:00"  | "first Sat Apr 24:00"
  lord_howe | "Australia/Lord_Howe" | "+10:30"      | "+11:00"    | "first Sun Oct 02:00"  | "first Sun Apr 02:00"
  troll     | "Antarctica/Troll"    | "+00:00"      | "+02:00"    | "last Sun Mar 01:00"   | "last Sun Oct 03:00"
}

test "agrees with the tz database on both sides of every half hour" {
  town = each(Town.all)
  year: time.Year = each(2023, 2024, 2025)
  zone = tzdata.load(town.zone) else panic("that's a zone")
  clock = clock_of(town.start, town.end, year, offset(town.standard), offset(town.summer))
  new_year = local_time.midnight(time.Date { year, month: 1, day: 1 })
  for half_hour in -100..367 * 48 {
    for at in [new_year + half_hour * 30 - 1, new_year + half_hour * 30] {
      expect clock.offset_at(at).minutes * 60
        == zone.offset_at(Moment.from_seconds(at * 60)).seconds
    }
  }
}

test "changes that are less than a day apart are refused" {
  (start, end) = each(
    ("last Sun Mar 02:00", "last Sun Mar 02:00"),
    ("last Sun Mar 02:00", "last Sun Mar 03:00"),
    ("1 Jan 00:00", "31 Dec 24:00"),
  )

  expect clock_of(start, end, 2027) fails ChangesTooClose {}
}
