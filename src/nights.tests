import ./samples { dates }

fn nights_of(year: time.Year) -> List<time.Date> {
  time.Date { year, month: 1, day: 1 }.through(time.Date { year, month: 12, day: 31 })
}

// Lists the year's nights that match, as months and days.
fn matching(text: Str, year: time.Year) -> Text {
  list = dates(text)
  nights_of(year)
    .filter(night => list.has(night))
    .map(night => "{night.month}/{night.day}")
    .join(" ")
}

test "a night runs from noon until noon, even across New Year and before 1970" {
  year: time.Year = each(1800, 1970, 2027)
  new_year = local_time.midnight(time.Date { year, month: 1, day: 1 })
  expect "{night_of(new_year - 721)}" == "{year - 1}-12-30"
  expect "{night_of(new_year + each(-720, -1, 0, 719))}" == "{year - 1}-12-31"
  expect "{night_of(new_year + 720)}" == "{year}-01-01"
}

test "a range of dates includes both ends, and wraps round the year" {
  expect matching("30 Mar-2 Apr", 2027) == "3/30 3/31 4/1 4/2"
  expect matching("30 Dec-2 Jan", 2027) == "1/1 1/2 12/30 12/31"
  expect matching(each("24 Dec", "24 Dec-24 Dec"), 2027) == "12/24"
  expect matching("11 May-10 May", 2027).words().count() == 365
  expect matching("12 May-10 May", 2027).words().count() == 364
}

test "29 February matches nothing in a common year" {
  (common, leap) = each((2027, 2028), (2100, 2000))
  expect matching("29 Feb", common) == "" and matching("29 Feb", leap) == "2/29"
  expect matching("29 Feb-29 Feb", common) == "" and matching("29 Feb-29 Feb", leap) == "2/29"
  expect matching("27 Feb-29 Feb", common) == "2/27 2/28"
  expect matching("29 Feb-2 Mar", common) == "3/1 3/2"
  expect matching("28 Feb-1 Mar", leap) == "2/28 2/29 3/1"
  expect matching("1 Mar-28 Feb", leap).words().count() == 365
}

test "a weekday of a month moves with the year" {
  expect matching("first Sun Aug,second Sun Aug,third Sun Aug", 2027) == "8/1 8/8 8/15"
  expect matching("fourth Sun Aug,last Sun Aug", 2027) == "8/22 8/29"
  expect matching("fourth Sat Aug,last Sat Aug", 2027) == "8/28"
  expect matching("last Tue Feb", 2027) == "2/23" and matching("last Tue Feb", 2028) == "2/29"
}

test "dates may overlap or repeat" {
  expect matching("2 May,1 May-3 May,2 May,first Sun May", 2027) == "5/1 5/2 5/3"
}

test "dates are printed in the order given, in one spelling" {
  expect "{dates("31 DEC , 01 october - 31  mar,LAST saturday August, 5 May-5 May,31 Dec")}"
    == "31 Dec,1 Oct-31 Mar,last Sat Aug,5 May-5 May,31 Dec"
}

test "dates read back as they're printed" (generated: Dates) {
  expect Dates.read("{generated}") == generated
}

test "malformed dates are refused" {
  text = each(
    "",
    " ",
    "24 Dec,",
    ",24 Dec",
    "24 Dec,,25 Dec",
    "0 Jan",
    "32 Jan",
    "30 Feb",
    "31 Apr",
    "+1 Jan",
    "99999999999999999999 Jan",
    "Dec",
    "Dec 24",
    "24Dec",
    "24 Dec 2027",
    "24 Dec 25 Dec",
    "1 Sept",
    "Fri",
    "1-5 Mar",
    "1 Oct-",
    "-1 Oct",
    "1 Oct-2 Oct-3 Oct",
    "fifth Sat Aug",
    "las Sat Aug",
    "last Sat",
    "last Sun Oct-31 Mar",
    "1 Oct-last Sun Mar",
  )

  expect Dates.read(text) is none
}

fn clauses(text: Str) -> Clauses { parse_clauses(text) else panic("those are clauses") }

// Lists the chosen nights among the first 14 of March 2027, which begins on a Monday.
fn chosen(text: Str) -> List<Int> {
  parsed = clauses(text)
  nights_of(2027)
    .filter(night => night.month == 3 and night.day <= 14 and parsed.choose(night))
    .map(night => Int(night.day))
}

test "a range of weekdays includes both ends, and wraps round the week" {
  expect chosen(each("on Fri", "on Fri-Fri", "on Fri,Fri")) == [5, 12]
  expect chosen(each("on Tue-Thu", "on Wed-Thu,Tue-Wed")) == [2, 3, 4, 9, 10, 11]
  expect chosen("on Sat-Mon") == [1, 6, 7, 8, 13, 14]
  expect chosen(each("on Mon-Sun", "on Thu-Wed")).size == 14
}

test "a night has to match on and in, and not except" {
  expect chosen("in 6 Mar-8 Mar") == [6, 7, 8]
  expect chosen("except 3 Mar-13 Mar") == [1, 2, 14]
  expect chosen("on Fri,Sat in 6 Mar-1 Jan") == [6, 12, 13]
  expect chosen("on Fri,Sat in 6 Mar-1 Jan except second Fri Mar") == [6, 13]
  expect chosen("in 6 Mar except 6 Mar") == []
}

test "clauses are printed in one spelling" {
  expect "{clauses(" ON friday - MON, wed-Wed  In 01 december - 29 feb Except First saturday JANUARY")}"
    == " on Fri-Mon,Wed-Wed in 1 Dec-29 Feb except first Sat Jan"
}

test "clauses that are out of order, repeated or empty are refused" {
  text = each(
    " ",
    "Fri",
    "on",
    "in",
    "except",
    "on Fri except",
    "on in 1 May",
    "on Fri, in 1 May",
    "in 1 May on Fri",
    "except 1 May on Fri",
    "except 1 May in 2 May",
    "on Fri on Sat",
    "in 1 May in 2 May",
    "except 1 May except 2 May",
    "only on Fri",
    "onFri",
  )

  expect parse_clauses(text) is none
}

test "a clause with a malformed list, or the wrong kind, is refused" {
  text = each(
    "on Fri,",
    "on Fri,,Sat",
    "on Fri Sat",
    "on Fri-",
    "on Mon-Wed-Fri",
    "on Thurs",
    "on 1 May",
    "in Fri",
    "except Fri",
    "in 31 Apr",
    "on Fri except 31 Apr",
  )

  expect parse_clauses(text) is none
}
