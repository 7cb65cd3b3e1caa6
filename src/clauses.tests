fn clauses(text: Str) -> Clauses { parse_clauses(text) else panic("those are clauses") }

// Lists the chosen nights among the first 14 of March 2027, which begins on a Monday.
fn chosen(text: Str) -> List<Int> {
  parsed = clauses(text)
  first = time.Date { year: 2027, month: 3, day: 1 }
  first.through(first.with_day(14))
    .filter(night => parsed.matches(night))
    .map(night => Int(night.day))
}

test "a range of weekdays includes both ends, and wraps round the week" {
  expect chosen(each("on Fri", "on Fri-Fri", "on Fri,Fri")) == [5, 12]
  expect chosen(each("on Tue-Thu", "on Wed-Thu,Tue-Wed")) == [2, 3, 4, 9, 10, 11]
  expect chosen("on Sat-Mon") == [1, 6, 7, 8, 13, 14]
  expect chosen(each("on Mon-Sun", "on Thu-Wed")).size == 14
}

test "a night has to match on and in, and not except" {
  expect chosen("in 6 Mar-8 Mar") == [6, 7, 8]
  expect chosen("except 3 Mar-13 Mar") == [1, 2, 14]
  expect chosen("on Fri,Sat in 6 Mar-1 Jan") == [6, 12, 13]
  expect chosen("on Fri,Sat in 6 Mar-1 Jan except second Fri Mar") == [6, 13]
  expect chosen("in 6 Mar except 6 Mar") == []
}

test "clauses are printed in one spelling" {
  expect "{clauses(" ON friday - MON, wed-Wed  In 01 december - 29 feb Except First saturday JANUARY")}"
    == " on Fri-Mon,Wed-Wed in 1 Dec-29 Feb except first Sat Jan"
}

test "clauses that are out of order, repeated or empty are refused" {
  text = each(
    " ",
    "Fri",
    "on",
    "in",
    "except",
    "on Fri except",
    "on in 1 May",
    "on Fri, in 1 May",
    "in 1 May on Fri",
    "except 1 May on Fri",
    "except 1 May in 2 May",
    "on Fri on Sat",
    "in 1 May in 2 May",
    "except 1 May except 2 May",
    "only on Fri",
    "onFri",
  )

  expect parse_clauses(text) is none
}

test "a clause with a malformed list, or the wrong kind, is refused" {
  text = each(
    "on Fri,",
    "on Fri,,Sat",
    "on Fri Sat",
    "on Fri-",
    "on Mon-Wed-Fri",
    "on Thurs",
    "on 1 May",
    "in Fri",
    "except Fri",
    "in 31 Apr",
    "on Fri except 31 Apr",
  )

  expect parse_clauses(text) is none
}
