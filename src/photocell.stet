// Decides from the sun's elevation alone whether it's night, as a photocell on a lamp would.
import ./sun { Elevation }

// Night begins as the sun sinks below `on`, and ends as it rises to `off`. Either may be higher.
pub data Thresholds { on: Elevation, off: Elevation }

// The sun is below both thresholds, between them, or above both.
pub type Sky = dark | twilight | bright

pub fn Thresholds.sky(self, elevation: Elevation) -> Sky {
  match (elevation < @on, elevation < @off) {
    (true, true) => :dark
    (false, false) => :bright
    else => :twilight
  }
}

pub type Photocell {
  pub readonly thresholds: Thresholds,
  pub readonly elevation: Elevation,
  pub readonly is_night: Bool,
}
  // The street is never dark under a low sun, and never lit under a high one.
  claim if @elevation < @thresholds.on and @elevation < @thresholds.off { @is_night }
  claim if @elevation >= @thresholds.on and @elevation >= @thresholds.off { not @is_night }

// In twilight the answer really depends on where the sun has been, and this goes by `on` alone. So
// start from a time that isn't twilight, if there is one.
pub fn Photocell.new(thresholds: Thresholds, elevation: Elevation) -> Photocell {
  claim identical(result.thresholds, thresholds) and identical(result.elevation, elevation)
  claim result.is_night == (elevation < thresholds.on)

  Photocell { thresholds, elevation, is_night: elevation < thresholds.on }
}

spec fn sinks_past(threshold: F64, before: F64, now: F64) -> Bool { now < threshold <= before }
spec fn rises_past(threshold: F64, before: F64, now: F64) -> Bool { before < threshold <= now }

// Whether it's night once the sun has moved from `before` to `now`. Between the thresholds, only
// sinking past `on` begins the night, and only rising past `off` ends it.
pub spec fn is_night_after(thresholds: Thresholds, was_night: Bool, before: F64, now: F64) -> Bool {
  (on, off) = (thresholds.on, thresholds.off)
  if sinks_past(on, before, now) or (now < on and now < off) { return true }
  if rises_past(off, before, now) or (now >= on and now >= off) { return false }
  was_night
}

pub fn Photocell.see(edit self, elevation: Elevation) {
  spec on = (old @thresholds).on
  spec off = (old @thresholds).off
  spec before = old @elevation
  claim identical(@elevation, elevation) and identical(@thresholds, old @thresholds)
  claim @is_night == is_night_after(old @thresholds, old @is_night, before, elevation)
  claim if sinks_past(on, before, elevation) { @is_night }
  claim if rises_past(off, before, elevation) { not @is_night }

  // No time is invented: night begins or ends only as the sun crosses a threshold.
  claim if @is_night and not old @is_night {
    sinks_past(on, before, elevation) or sinks_past(off, before, elevation)
  }

  claim if old @is_night and not @is_night {
    rises_past(on, before, elevation) or rises_past(off, before, elevation)
  }

  // The lamps never go off under a sun that's below `off`, or on under one that isn't below `on`.
  claim if old @is_night and not @is_night { elevation >= off }
  claim if @is_night and not old @is_night { elevation < on }

  @is_night = match (@thresholds.sky(@elevation), @thresholds.sky(elevation)) {
    (_, :dark) => true
    (_, :bright) => false
    (:twilight, :twilight) => @is_night
    (:dark, :twilight) => elevation < @thresholds.off
    (:bright, :twilight) => elevation < @thresholds.on
  }

  @elevation = elevation
}
