// Decides from the sun's elevation alone whether it's dark, as a photocell on a lamp would. It's
// dark while the sun calls for lamps, whatever the clock says, and otherwise it's light.
import ./sun { Elevation }

// It gets dark as the sun sinks below `on`, and light as it rises to `off`. Either may be higher.
//
// With `on` below `off`, a sun that turns back between them switches nothing. With `on` above
// `off`, it has just switched the lamps, and switches them back at the same threshold. So it also
// gets light as a sun that never sank below `off` rises to `on`, and dark as one that never rose to
// `on` sinks below `off`.
pub data Thresholds { on: Elevation, off: Elevation }

// The sun is below both thresholds, between them, or above both.
pub type Sky = low | twilight | high

pub fn Thresholds.sky(self, elevation: Elevation) -> Sky {
  match (elevation < @on, elevation < @off) {
    (true, true) => :low
    (false, false) => :high
    else => :twilight
  }
}

pub type Photocell {
  pub readonly thresholds: Thresholds,
  pub readonly elevation: Elevation,
  pub readonly is_dark: Bool,
}
  // It's always dark under a low sun, and never under a high one.
  claim if @elevation < @thresholds.on and @elevation < @thresholds.off { @is_dark }
  claim if @elevation >= @thresholds.on and @elevation >= @thresholds.off { not @is_dark }

// In twilight the answer really depends on where the sun has been, and this goes by `on` alone. So
// start from a time that isn't twilight, if there is one.
pub fn Photocell.new(thresholds: Thresholds, elevation: Elevation) -> Photocell {
  claim identical(result.thresholds, thresholds) and identical(result.elevation, elevation)
  claim result.is_dark == (elevation < thresholds.on)

  Photocell { thresholds, elevation, is_dark: elevation < thresholds.on }
}

spec fn sinks_past(threshold: F64, before: F64, now: F64) -> Bool { now < threshold <= before }
spec fn rises_past(threshold: F64, before: F64, now: F64) -> Bool { before < threshold <= now }

// Whether it's dark once the sun has moved from `before` to `now`. Between the thresholds, only
// sinking past `on` makes it dark, and only rising past `off` makes it light.
pub spec fn is_dark_after(thresholds: Thresholds, was_dark: Bool, before: F64, now: F64) -> Bool {
  (on, off) = (thresholds.on, thresholds.off)
  if sinks_past(on, before, now) or (now < on and now < off) { return true }
  if rises_past(off, before, now) or (now >= on and now >= off) { return false }
  was_dark
}

pub fn Photocell.see(edit self, elevation: Elevation) {
  spec on = (old @thresholds).on
  spec off = (old @thresholds).off
  spec before = old @elevation
  claim identical(@elevation, elevation) and identical(@thresholds, old @thresholds)
  claim @is_dark == is_dark_after(old @thresholds, old @is_dark, before, elevation)
  claim if sinks_past(on, before, elevation) { @is_dark }
  claim if rises_past(off, before, elevation) { not @is_dark }

  // No time is invented: it gets dark or light only as the sun crosses a threshold.
  claim if @is_dark and not old @is_dark {
    sinks_past(on, before, elevation) or sinks_past(off, before, elevation)
  }

  claim if old @is_dark and not @is_dark {
    rises_past(on, before, elevation) or rises_past(off, before, elevation)
  }

  // The lamps never go off under a sun that's below `off`, or on under one that isn't below `on`.
  claim if old @is_dark and not @is_dark { elevation >= off }
  claim if @is_dark and not old @is_dark { elevation < on }

  @is_dark = match (@thresholds.sky(@elevation), @thresholds.sky(elevation)) {
    (_, :low) => true
    (_, :high) => false
    (:twilight, :twilight) => @is_dark
    (:low, :twilight) => elevation < @thresholds.off
    (:high, :twilight) => elevation < @thresholds.on
  }

  @elevation = elevation
}
