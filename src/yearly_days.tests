test "a weekday of a month is the day that's found by counting through the month" (
  year: time.Year,
  month: time.Month,
  week: Week,
  weekday: Weekday,
) {
  days = time.Date { year, month, day: 1 }.through(time.YearMonth { year, month }.last_day())
  matching = days.filter(date => date.weekday() == weekday)
  expected = match week {
    :first => matching[0]
    :second => matching[1]
    :third => matching[2]
    :fourth => matching[3]
    :last => matching[matching.size - 1]
  }

  day = YearlyDay.weekday(week, weekday, month)
  expect day.date_in(year) == expected
  expect days.filter(date => day.matches(date)) == [expected]
}

test "every day but 29 February is in every year" (day: YearlyDay) {
  expect day.is_in_every_year() == ("{day}" != "29 Feb")
  expect parse_yearly_day("29 Feb")?.is_in_every_year() == false
}
