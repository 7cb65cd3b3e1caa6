// Why days that are each right, and that follow one another, are right as a whole.
part of calendar

proof fn join_days(days: [Day], minutes: [Minute], plan: Plan) {
  require days.size > 0 and is_unbroken(minutes)
  require every day in days { is_right_alone(day, minutes, plan) }
  require every i in 1..days.size { days[i].start == days[i - 1].start + days[i - 1].minutes }
  claim are_right_together(days, minutes, plan)
  decreases days.size

  if days.size > 1 {
    earlier = days[..days.size - 1]
    last = days[days.size - 1]
    join_days(earlier, minutes, plan)

    whole = minutes_of(minutes, days[0], last)
    cut = last.start - days[0].start
    prove is_right_alone(last, minutes, plan)
    prove 0 <= cut < whole.size
    prove identical(whole[..cut + 1], minutes_of(minutes, earlier[0], earlier[earlier.size - 1]))
    prove identical(whole[cut..], minutes_of(minutes, last, last))
    prove is_unbroken(whole)
    prove is_right_alone(days[days.size - 2], minutes, plan)
    events = earlier.flat_map(day => day.schedule.events)
    prove days.flat_map(day => day.schedule.events) == events + last.schedule.events
    lamps.joined(
      days[0].schedule.opening_power,
      events,
      last.schedule.opening_power,
      last.schedule.events,
      whole,
      cut,
      plan,
    )
    prove identical(whole[1..], whole[..cut + 1][1..] + whole[cut..][1..])
  } else {
    prove days.flat_map(day => day.schedule.events) == days[0].schedule.events
  }
}

// What goes by the timer goes by the clock, once the timer has had its run-up.
proof fn keeps_time(day: Day, minutes: [Minute], clock: LocalClock, plan: Plan) {
  spec start = time.epoch_day(day.date) * 1440

  require is_unbroken(minutes) and follows_the_clock(minutes, clock)
  require timer_passes(minutes, start, day.start) and start >= minutes[0].at + 3 * 1440
  require timer_passes(minutes, start + 1440, day.start + day.minutes)
  require is_right_alone(day, minutes, plan)

  claim runs_to_midnight(day, clock)
  claim every event in day.schedule.events { is_on_time(event, day, clock) }

  // The day starts as the timer passes its midnight,
  timeline.timer_keeps_time(minutes, clock, start, day.start)

  // and ends as it passes the next.
  timeline.timer_keeps_time(minutes, clock, start + 1440, day.start + day.minutes)

  own = minutes_of(minutes, day, day)
  prove are_right(day.schedule.opening_power, day.schedule.events, own, plan)
  prove every event in day.schedule.events { is_on_time(event, day, clock) } by {
    if event.due is some(due) { timeline.timer_keeps_time(minutes, clock, due, event.at) }
  }
}
