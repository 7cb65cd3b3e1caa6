// Why days that are each right, and that follow one another, are right as a whole.
part of calendar

proof fn join_days(days: [Day], minutes: [Minute], periods: [Period]) {
  require days.size > 0 and is_unbroken(minutes)
  require every day in days { is_right_alone(day, minutes, periods) }
  require every i in 1..days.size { days[i].start == days[i - 1].start + days[i - 1].minutes }
  claim are_right_together(days, minutes, periods)
  decreases days.size

  if days.size > 1 {
    earlier = days[..days.size - 1]
    last = days[days.size - 1]
    join_days(earlier, minutes, periods)

    whole = minutes_of(minutes, days[0], last)
    cut = last.start - days[0].start
    prove is_right_alone(last, minutes, periods)
    prove 0 <= cut < whole.size
    prove identical(whole[..cut + 1], minutes_of(minutes, earlier[0], earlier[earlier.size - 1]))
    prove identical(whole[cut..], minutes_of(minutes, last, last))
    prove is_unbroken(whole)
    prove is_right_alone(days[days.size - 2], minutes, periods)
    events = earlier.flat_map(day => day.schedule.events)
    prove days.flat_map(day => day.schedule.events) == events + last.schedule.events
    lamps.joined(
      days[0].schedule.opening_power,
      events,
      last.schedule.opening_power,
      last.schedule.events,
      whole,
      cut,
      periods,
    )
    prove identical(whole[1..], whole[..cut + 1][1..] + whole[cut..][1..])
  } else {
    prove days.flat_map(day => day.schedule.events) == days[0].schedule.events
  }
}
