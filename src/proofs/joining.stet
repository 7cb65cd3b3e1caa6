// Why schedules that are worked out a day at a time are right when they're read end to end.
part of lamps

// The events happen after the minute `after`, and no later than the minute `last`.
spec fn lie_between(events: [Event], after: Minute, last: Minute) -> Bool {
  every event in events {
    after.at < event.at <= last.at and if event.due is some(due) { after.timer < due <= last.timer }
  }
}

proof fn stay_inside(events: [Event], part: [Minute], plan: Plan) {
  require part.size > 0 and is_unbroken(part)
  require every event in events { is_called_for(event, part, plan) }
  claim lie_between(events, part[0], part[part.size - 1])
}

proof fn joined_powers(
  opening_power: Int,
  early: [Event],
  late: [Event],
  minutes: [Minute],
  cut: Int,
  plan: Plan,
) {
  require 0 <= cut < minutes.size and is_unbroken(minutes)
  require lie_between(early, minutes[0], minutes[cut])
  require lie_between(late, minutes[cut], minutes[minutes.size - 1])
  require gives_wanted_power(opening_power, early, minutes[..cut + 1], plan)
  require gives_wanted_power(closing_power(opening_power, early), late, minutes[cut..], plan)
  claim gives_wanted_power(opening_power, early + late, minutes, plan)
}

proof fn joined_counts(early: [Event], late: [Event], minutes: [Minute], cut: Int, plan: Plan) {
  require 0 <= cut < minutes.size and is_unbroken(minutes)
  require lie_between(early, minutes[0], minutes[cut])
  require lie_between(late, minutes[cut], minutes[minutes.size - 1])
  require lists_each_once(early, minutes[..cut + 1], plan)
  require lists_each_once(late, minutes[cut..], plan)
  claim lists_each_once(early + late, minutes, plan)

  prove every i in 1..minutes.size {
    every due in minutes[i - 1].timer + 1..=minutes[i].timer {
      if falls_due(minutes[i - 1], minutes[i], plan, due) { times_listed(early + late, due) == 1 }
    }
  }
}

// `minutes[cut]` is the last minute of one schedule, and gives the next its opening power.
pub proof fn joined(
  opening_power: Int,
  early: [Event],
  next_power: Int,
  late: [Event],
  minutes: [Minute],
  cut: Int,
  plan: Plan,
) {
  require 0 <= cut < minutes.size and is_unbroken(minutes)
  require are_right(opening_power, early, minutes[..cut + 1], plan)
  require are_right(next_power, late, minutes[cut..], plan)
  claim are_right(opening_power, early + late, minutes, plan)

  // The early events are all on one side of the cut,
  stay_inside(early, minutes[..cut + 1], plan)

  // and the late ones on the other.
  stay_inside(late, minutes[cut..], plan)
  joined_powers(opening_power, early, late, minutes, cut, plan)
  joined_counts(early, late, minutes, cut, plan)
}
