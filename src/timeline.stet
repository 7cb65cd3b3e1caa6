// Follows the sun and the local clock a minute at a time.
//
// Looking at every minute takes a fraction of a second for a year. Unlike a formula for the times
// of dusk and dawn, it needs no special case for a day that has none, or one, or three.
import ./local_time { Instant, LocalClock, Offset, Reading, minutes_per_day }
import ./photocell { Photocell, Thresholds, is_dark_after }
import ./sun { Elevation, Place }

pub data Site { place: Place, thresholds: Thresholds, clock: LocalClock }

// `timer` is the latest reading that the clock has shown so far. Dimming and dates go by it,
// because it never goes back: it waits through a repeated hour, and jumps over a skipped one.
pub data Minute { at: Instant, offset: Offset, timer: Reading, sun: Elevation, is_dark: Bool }

// The middle of a minute stands for all of it, so a crossing is rounded to the nearest minute.
fn elevation_in(place: Place, minute: Instant) -> Elevation {
  sun.elevation(place, Moment.from_seconds(minute * 60 + 30))
}

// The sun is between the thresholds in every minute from `first` to `last`.
spec fn is_twilight(site: Site, first: Int, last: Int) -> Bool {
  every at: Instant {
    if first <= at <= last {
      elevation = elevation_in(site.place, at)
      (elevation < site.thresholds.on) != (elevation < site.thresholds.off)
    }
  }
}

// A twilight that came from a low sun is dark until the sun is up to `off`. One that came from a
// high sun, or that has lasted a year, is dark if the sun is below `on`.
spec fn remembers_twilight(site: Site, at: Int, elevation: F64, is_dark: Bool) -> Bool {
  (on, off) = (site.thresholds.on, site.thresholds.off)
  a_year_before = at - 366 * 1440
  (if is_twilight(site, a_year_before, at) { is_dark == (elevation < on) })
    and every before: Instant {
      if a_year_before <= before < at and is_twilight(site, before + 1, at) {
        then = elevation_in(site.place, before)
        (if then < on and then < off { is_dark == (elevation < off) })
          and if then >= on and then >= off { is_dark == (elevation < on) }
      }
    }
}

// In twilight, whether it's dark depends on how twilight began, and near a pole that may have been
// months ago. If a whole year is twilight, the sun never leaves it.
fn photocell_at(site: Site, at: Instant) -> Photocell {
  claim identical(result.thresholds, site.thresholds)
  claim identical(result.elevation, elevation_in(site.place, at))
  claim remembers_twilight(site, at, result.elevation, result.is_dark)

  a_year_before = at - 366 * minutes_per_day
  var start = at
  while start > a_year_before
      and site.thresholds.sky(elevation_in(site.place, start)) is :twilight {
    invariant a_year_before <= start <= at and is_twilight(site, start + 1, at)

    start -= 1
  }

  var photocell = Photocell(site.thresholds, elevation_in(site.place, start))
  spec is_from_low = site.thresholds.sky(photocell.elevation) is :low
  for minute in start + 1..at + 1 {
    invariant identical(photocell.thresholds, site.thresholds)
    invariant identical(photocell.elevation, elevation_in(site.place, minute - 1))
    invariant photocell.is_dark
      == (photocell.elevation < if is_from_low { site.thresholds.off } else { site.thresholds.on })

    photocell.see(elevation_in(site.place, minute))
  }

  photocell
}

// No minute is missing or repeated, and the timer never goes back.
pub spec fn is_unbroken(minutes: [Minute]) -> Bool {
  every i in 0..minutes.size {
    minutes[i].at == minutes[0].at + i and every j in 0..i { minutes[j].timer <= minutes[i].timer }
  }
}

// It's dark under a low sun and light under a high one. That changes only at a crossing, and each
// threshold switches the lamps its own way.
spec fn follows_the_sun(minutes: [Minute], thresholds: Thresholds) -> Bool {
  every i in 0..minutes.size {
    now = minutes[i]
    (if now.sun < thresholds.on and now.sun < thresholds.off { now.is_dark })
      and (if now.sun >= thresholds.on and now.sun >= thresholds.off { not now.is_dark })
      and if i > 0 {
        now.is_dark
          == is_dark_after(thresholds, minutes[i - 1].is_dark, minutes[i - 1].sun, now.sun)
      }
  }
}

// Each minute has the clock's offset, and its timer is the latest reading since the first minute.
pub spec fn follows_the_clock(minutes: [Minute], clock: LocalClock) -> Bool {
  every i in 0..minutes.size {
    reading = clock.reading_at(minutes[i].at)
    minutes[i].at + minutes[i].offset.minutes == reading
      and minutes[i].timer == if i == 0 { reading } else { max(minutes[i - 1].timer, reading) }
  }
}

// The timer gets to `reading`, or jumps over it, as the minute at `at` begins.
pub spec fn timer_passes(minutes: [Minute], reading: Int, at: Int) -> Bool {
  first = minutes.first() else return false
  i = at - first.at
  1 <= i < minutes.size and minutes[i - 1].timer < reading <= minutes[i].timer
}

// The timer passes a reading just when the clock first reaches it. That needs a day's run-up, since
// the timer knows nothing of what the clock showed before the first minute.
pub proof fn timer_keeps_time(minutes: [Minute], clock: LocalClock, reading: Int, at: Int) {
  require is_unbroken(minutes) and follows_the_clock(minutes, clock)
  require timer_passes(minutes, reading, at) and reading >= minutes[0].at + 1440
  claim clock.first_reaches(reading, at)

  prove every earlier: Instant {
    if earlier < at { clock.reading_at(earlier) < reading }
  } by {
    spec j = earlier - minutes[0].at
    if j >= 0 { prove minutes[j].at == earlier }
  }
}

// Lists the minutes from `start` until just before `end`. The timer is set by the clock at `start`.
pub fn minutes(site: Site, start: Instant, end: Instant) -> List<Minute> {
  require start <= end
  claim result.size == end - start and is_unbroken(result)
  claim every i, minute in result { minute.at == start + i }
  claim follows_the_clock(result, site.clock)
  claim every minute in result {
    identical(minute.sun, sun.elevation(site.place, Moment.from_seconds(minute.at * 60 + 30)))
  }

  claim follows_the_sun(result, site.thresholds)
  claim if result is [first, ..] { remembers_twilight(site, start, first.sun, first.is_dark) }

  var found = List<Minute>(), photocell = photocell_at(site, start)
  spec opening = photocell
  var timer = start + site.clock.offset_at(start).minutes
  for at in start..end {
    invariant found.size == at - start and identical(photocell.thresholds, site.thresholds)
    invariant every i, minute in found { minute.at == start + i and minute.timer <= timer }
    invariant if found.last() is some(last) {
      identical(last.sun, photocell.elevation) and last.is_dark == photocell.is_dark
    }

    invariant if found.size == 0 {
      identical(photocell, opening)
    } else {
      identical(found[0].sun, opening.elevation) and found[0].is_dark == opening.is_dark
    }

    invariant timer == (found.last()?.timer else site.clock.reading_at(start))
    invariant follows_the_clock(found, site.clock)
    invariant every minute in found { identical(minute.sun, elevation_in(site.place, minute.at)) }
    invariant is_unbroken(found) and follows_the_sun(found, site.thresholds)

    offset = site.clock.offset_at(at)
    timer = max(timer, at + offset.minutes)
    photocell.see(elevation_in(site.place, at))
    found.push(Minute { at, offset, timer, sun: photocell.elevation, is_dark: photocell.is_dark })
  }

  found
}
