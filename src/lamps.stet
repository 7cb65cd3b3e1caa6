// What the lamps do over a run of minutes: the sun switches them, and the timer dims them.
part proofs/joining

import ./dimming { Plan, Power, allowed_power, planned_power }
import ./local_time { Instant, Offset, Reading }
import ./timeline { Minute, is_unbroken }

// The power changes from `before` to `after`. `due` is the reading that a dimming event was set
// for, which the clock may have skipped, and is none if the sun is the cause.
pub data Event { at: Instant, offset: Offset, before: Power, after: Power, due: Reading? }

pub data Schedule { opening_power: Power, events: List<Event>, lit_minutes: Int }

fn power_in(minute: Minute, plan: Plan) -> Power {
  claim result == wanted_power(minute, plan)

  if minute.is_dark { allowed_power(plan, minute.timer) } else { 0 }
}

// The power that someone would have at `at` by obeying the events in the order listed.
spec fn obeyed(opening_power: Int, events: [Event], at: Int) -> Int {
  last = events.last() else return opening_power
  if last.at <= at { last.after } else { obeyed(opening_power, events[..events.size - 1], at) }
}

spec fn times_listed(events: [Event], due: Int) -> Int { events.count(event => event.due == due) }

// The timer passes `due` between these two dark minutes, and the allowed power changes there.
spec fn falls_due(previous: Minute, now: Minute, plan: Plan, due: Int) -> Bool {
  previous.is_dark
    and now.is_dark
    and previous.timer < due <= now.timer
    and planned_power(plan, due - 1) != planned_power(plan, due)
}

// The allowed power while it's dark, and none while it's light.
pub spec fn wanted_power(minute: Minute, plan: Plan) -> Int {
  if minute.is_dark { planned_power(plan, minute.timer) } else { 0 }
}

// Either the sun has switched the lamps or dimming has fallen due, and if it's light they only go
// off. The event has the powers on either side of that, which differ.
spec fn is_caused(event: Event, previous: Minute, now: Minute, plan: Plan) -> Bool {
  has_cause = match event.due {
    some(due) => falls_due(previous, now, plan, due)
      and event.before == planned_power(plan, due - 1)
      and event.after == planned_power(plan, due)
    none => previous.is_dark != now.is_dark
      and event.before == wanted_power(previous, plan)
      and event.after == wanted_power(now, plan)
  }

  has_cause
    and event.before != event.after
    and event.at == now.at
    and event.offset == now.offset
    and (now.is_dark or event.after == 0)
}

pub spec fn closing_power(opening_power: Int, events: [Event]) -> Int {
  events.last()?.after else opening_power
}

// Each event begins at the power that the one before it left.
spec fn is_chained(opening_power: Int, events: [Event]) -> Bool {
  every i, event in events {
    event.before == if i == 0 { opening_power } else { events[i - 1].after }
  }
}

// Only dimming events that the clock has jumped over share an instant.
spec fn comes_before(a: Event, b: Event) -> Bool {
  a.at < b.at or (a.at == b.at and a.due is some(first) and b.due is some(next) and first < next)
}

// The events are in the order in which they happen, and none is there twice.
spec fn is_in_order(events: [Event]) -> Bool {
  every j in 0..events.size {
    every i in 0..j { comes_before(events[i], events[j]) }
  }
}

// Returns the events at the start of `now`. There's more than one only if the clock jumps.
fn events_between(previous: Minute, now: Minute, plan: Plan) -> List<Event> {
  require previous.timer <= now.timer
  claim every event in result { is_caused(event, previous, now, plan) }
  claim is_in_order(result) and is_chained(wanted_power(previous, plan), result)
  claim closing_power(wanted_power(previous, plan), result) == wanted_power(now, plan)
  claim every due in previous.timer + 1..=now.timer {
    times_listed(result, due) == if falls_due(previous, now, plan, due) { 1 } else { 0 }
  }

  var events = List<Event>()
  if previous.is_dark != now.is_dark {
    (before, after) = (power_in(previous, plan), power_in(now, plan))
    if before != after {
      events.push(Event { at: now.at, offset: now.offset, before, after, due: none })
    }
  } else if now.is_dark {
    for due in previous.timer + 1..now.timer + 1 {
      invariant every event in events {
        is_caused(event, previous, now, plan) and event.due is some(listed) and listed < due
      }

      invariant closing_power(wanted_power(previous, plan), events) == planned_power(plan, due - 1)
      invariant every passed in previous.timer + 1..due {
        times_listed(events, passed) == if falls_due(previous, now, plan, passed) { 1 } else { 0 }
      }

      (before, after) = (allowed_power(plan, due - 1), allowed_power(plan, due))
      if before != after {
        events.push(Event { at: now.at, offset: now.offset, before, after, due })
      }
    }
  }

  events
}

// The event is at one of the minutes, and has a cause there.
pub spec fn is_called_for(event: Event, minutes: [Minute], plan: Plan) -> Bool {
  i = event.at - minutes[0].at
  1 <= i < minutes.size and is_caused(event, minutes[i - 1], minutes[i], plan)
}

// Obeying the events gives the allowed power whenever it's dark, and none while it's light.
spec fn gives_wanted_power(
  opening_power: Int,
  events: [Event],
  minutes: [Minute],
  plan: Plan,
) -> Bool {
  every minute in minutes {
    obeyed(opening_power, events, minute.at) == wanted_power(minute, plan)
  }
}

// A dimming event happens exactly once, however the timer jumps or waits.
spec fn lists_each_once(events: [Event], minutes: [Minute], plan: Plan) -> Bool {
  every i in 1..minutes.size {
    every due in minutes[i - 1].timer + 1..=minutes[i].timer {
      if falls_due(minutes[i - 1], minutes[i], plan, due) { times_listed(events, due) == 1 }
    }
  }
}

// All that has to hold of the events over a run of minutes, be it a day or a year.
pub spec fn are_right(opening_power: Int, events: [Event], minutes: [Minute], plan: Plan) -> Bool {
  minutes.size > 0
    and opening_power == wanted_power(minutes[0], plan)
    and closing_power(opening_power, events) == wanted_power(minutes[minutes.size - 1], plan)
    and gives_wanted_power(opening_power, events, minutes, plan)
    and (every event in events { is_called_for(event, minutes, plan) })
    and lists_each_once(events, minutes, plan)
    and is_in_order(events)
    and is_chained(opening_power, events)
}

proof fn obeying_more(opening_power: Int, events: [Event], more: [Event], now: Int, at: Int) {
  require every event in more { event.at == now }
  claim obeyed(opening_power, events + more, at)
    == if now <= at and more.last() is some(last) {
      last.after
    } else {
      obeyed(opening_power, events, at)
    }

  if more.size > 0 {
    obeying_more(opening_power, events, more[..more.size - 1], now, at)
  }
}

// `minutes[0]` is the minute before the schedule begins, and only gives its opening power.
pub fn schedule(minutes: [Minute], plan: Plan) -> Schedule {
  require minutes.size > 0
  proved require is_unbroken(minutes)

  claim are_right(result.opening_power, result.events, minutes, plan)
  claim result.lit_minutes
    == minutes[1..].count(minute => obeyed(result.opening_power, result.events, minute.at) > 0)
  claim result.lit_minutes == minutes[1..].count(minute => wanted_power(minute, plan) > 0)

  opening_power = power_in(minutes[0], plan)
  var events = List<Event>(), lit_minutes = 0
  for i in 1..minutes.size {
    // The events so far give the right power up to the last minute done, and hold it from there on.
    invariant every j in 0..minutes.size {
      obeyed(opening_power, events, minutes[j].at) == wanted_power(minutes[min(j, i - 1)], plan)
    }

    invariant lit_minutes == minutes[1..i].count(minute => wanted_power(minute, plan) > 0)

    // They follow one another, and all come before any that this minute adds.
    invariant is_in_order(events) and is_chained(opening_power, events)
    invariant every event in events { event.at <= minutes[i - 1].at }
    invariant every event in events {
      if event.due is some(due) { due <= minutes[i - 1].timer }
    }

    invariant every j in 1..i {
      every due in minutes[j - 1].timer + 1..=minutes[j].timer {
        if falls_due(minutes[j - 1], minutes[j], plan, due) { times_listed(events, due) == 1 }
      }
    }

    more = events_between(minutes[i - 1], minutes[i], plan)
    prove every j in 0..minutes.size {
      obeyed(opening_power, events + more, minutes[j].at) == wanted_power(minutes[min(j, i)], plan)
    } by {
      obeying_more(opening_power, events, more, minutes[i].at, minutes[j].at)
    }

    events.append(more)
    if (events.last()?.after else opening_power) > 0 { lit_minutes += 1 }
  }

  Schedule { opening_power, events, lit_minutes }
}
