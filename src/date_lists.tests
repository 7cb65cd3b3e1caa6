import ./samples { dates }

fn nights_of(year: time.Year) -> List<time.Date> {
  time.Date { year, month: 1, day: 1 }.through(time.Date { year, month: 12, day: 31 })
}

// Lists the year's nights that match, as months and days.
fn matching(text: Str, year: time.Year) -> Text {
  list = dates(text)
  nights_of(year)
    .filter(night => list.matches(night))
    .map(night => "{night.month}/{night.day}")
    .join(" ")
}

test "a range of dates includes both ends, and wraps round the year" {
  expect matching("30 Mar-2 Apr", 2027) == "3/30 3/31 4/1 4/2"
  expect matching("30 Dec-2 Jan", 2027) == "1/1 1/2 12/30 12/31"
  expect matching(each("24 Dec", "24 Dec-24 Dec"), 2027) == "12/24"
  expect matching("11 May-10 May", 2027).words().count() == 365
  expect matching("12 May-10 May", 2027).words().count() == 364
}

test "29 February matches nothing in a common year" {
  (common, leap) = each((2027, 2028), (2100, 2000))
  expect matching("29 Feb", common) == "" and matching("29 Feb", leap) == "2/29"
  expect matching("29 Feb-29 Feb", common) == "" and matching("29 Feb-29 Feb", leap) == "2/29"
  expect matching("27 Feb-29 Feb", common) == "2/27 2/28"
  expect matching("29 Feb-2 Mar", common) == "3/1 3/2"
  expect matching("28 Feb-1 Mar", leap) == "2/28 2/29 3/1"
  expect matching("1 Mar-28 Feb", leap).words().count() == 365
}

test "a weekday of a month moves with the year" {
  expect matching("first Sun Aug,second Sun Aug,third Sun Aug", 2027) == "8/1 8/8 8/15"
  expect matching("fourth Sun Aug,last Sun Aug", 2027) == "8/22 8/29"
  expect matching("fourth Sat Aug,last Sat Aug", 2027) == "8/28"
  expect matching("last Tue Feb", 2027) == "2/23" and matching("last Tue Feb", 2028) == "2/29"
}

test "dates may overlap or repeat" {
  expect matching("2 May,1 May-3 May,2 May,first Sun May", 2027) == "5/1 5/2 5/3"
}

test "dates are printed in the order given, in one spelling" {
  expect "{dates("31 DEC , 01 october - 31  mar,LAST saturday August, 5 May-5 May,31 Dec")}"
    == "31 Dec,1 Oct-31 Mar,last Sat Aug,5 May-5 May,31 Dec"
}

test "dates read back as they're printed" (generated: Dates) {
  expect Dates.read("{generated}") == generated
}

test "malformed dates are refused" {
  text = each(
    "",
    " ",
    "24 Dec,",
    ",24 Dec",
    "24 Dec,,25 Dec",
    "0 Jan",
    "32 Jan",
    "30 Feb",
    "31 Apr",
    "+1 Jan",
    "99999999999999999999 Jan",
    "Dec",
    "Dec 24",
    "24Dec",
    "24 Dec 2027",
    "24 Dec 25 Dec",
    "1 Sept",
    "Fri",
    "1-5 Mar",
    "1 Oct-",
    "-1 Oct",
    "1 Oct-2 Oct-3 Oct",
    "fifth Sat Aug",
    "las Sat Aug",
    "last Sat",
    "last Sun Oct-31 Mar",
    "1 Oct-last Sun Mar",
  )

  expect Dates.read(text) is none
}
