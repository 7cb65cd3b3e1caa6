// What the lamps do over a run of minutes: the sun switches them, and the timer dims them.
import ./dimming { Period, Power, allowed_power }
import ./local_time { Instant, Offset, Reading }
import ./timeline { Minute }

// The power changes from `before` to `after`. `due` is the reading that a dimming event was set
// for, which the clock may have skipped, and is none if the sun is the cause.
pub data Event { at: Instant, offset: Offset, before: Power, after: Power, due: Reading? }

pub data Schedule { opening_power: Power, events: List<Event>, lit_minutes: Int }

fn power_in(minute: Minute, periods: [Period]) -> Power {
  if minute.is_night { allowed_power(periods, minute.timer) } else { 0 }
}

// Returns the events at the start of `now`. There's more than one only if the clock jumps.
fn events_between(previous: Minute, now: Minute, periods: [Period]) -> List<Event> {
  var events = List<Event>()
  if previous.is_night != now.is_night {
    (before, after) = (power_in(previous, periods), power_in(now, periods))
    if before != after {
      events.push(Event { at: now.at, offset: now.offset, before, after, due: none })
    }
  } else if now.is_night {
    for due in previous.timer + 1..now.timer + 1 {
      (before, after) = (allowed_power(periods, due - 1), allowed_power(periods, due))
      if before != after {
        events.push(Event { at: now.at, offset: now.offset, before, after, due })
      }
    }
  }

  events
}

// `minutes[0]` is the minute before the schedule begins, and only gives its opening power.
pub fn schedule(minutes: [Minute], periods: [Period]) -> Schedule {
  require minutes.size > 0

  var events = List<Event>(), lit_minutes = 0
  for i in 1..minutes.size {
    events.append(events_between(minutes[i - 1], minutes[i], periods))
    if power_in(minutes[i], periods) > 0 { lit_minutes += 1 }
  }

  Schedule { opening_power: power_in(minutes[0], periods), events, lit_minutes }
}
