import ./local_time

test "a night runs from noon until noon, even across New Year and before 1970" {
  year: time.Year = each(1800, 1970, 2027)
  new_year = local_time.midnight(time.Date { year, month: 1, day: 1 })
  expect "{night_of(new_year - 721)}" == "{year - 1}-12-30"
  expect "{night_of(new_year + each(-720, -1, 0, 719))}" == "{year - 1}-12-31"
  expect "{night_of(new_year + 720)}" == "{year}-01-01"
}
