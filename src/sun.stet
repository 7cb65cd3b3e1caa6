// The sun's height in the sky.
//
// This is the low-accuracy method in chapter 25 of Meeus, Astronomical Algorithms, which NOAA's
// solar calculator also uses. It's good to about 0.01 degrees. It gives the sun's center as if
// there were no air, and ignores parallax and the drift of universal time from uniform time.

// In degrees, with north, east and up positive.
pub type Latitude = F64 where -90.0 <= it <= 90.0, "has to be from -90 to 90"
pub type Longitude = F64 where -180.0 <= it <= 180.0, "has to be from -180 to 180"
pub type Elevation = F64 where -90.0 <= it <= 90.0, "has to be from -90 to 90"

pub data Place { latitude: Latitude, longitude: Longitude }

// Where the sun is as seen from the earth's center, in radians.
data Position { declination: F64, greenwich_hour_angle: F64 }

// The formulas count from noon on 1 January 2000, which is here in seconds since 1970.
const epoch_seconds = 946_728_000

fn position(at: Moment) -> Position {
  days = F64(at.seconds() - epoch_seconds) / 86_400.0
  centuries = days / 36_525.0

  mean_longitude = 280.46646 + centuries * (36_000.76983 + centuries * 0.0003032)
  anomaly = (357.52911 + centuries * (35_999.05029 - centuries * 0.0001537)).to_radians()
  equation_of_center = (1.914602 - centuries * (0.004817 + centuries * 0.000014)) * anomaly.sin()
    + (0.019993 - centuries * 0.000101) * (2.0 * anomaly).sin()
    + 0.000289 * (3.0 * anomaly).sin()

  lunar_node = (125.04 - 1934.136 * centuries).to_radians()
  nutation = -0.00478 * lunar_node.sin()
  aberration = -0.00569
  longitude = (mean_longitude + equation_of_center + aberration + nutation).to_radians()
  obliquity = (23.439291 - 0.0130042 * centuries + 0.00256 * lunar_node.cos()).to_radians()

  right_ascension = (obliquity.cos() * longitude.sin()).atan2(longitude.cos())
  sidereal_time = 280.46061837 + 360.98564736629 * days + nutation * obliquity.cos()
  Position {
    declination: (obliquity.sin() * longitude.sin()).asin(),
    greenwich_hour_angle: sidereal_time.floor_mod(360.0).to_radians() - right_ascension,
  }
}

// Returns the angle of the sun's center above the horizon, in degrees.
pub fn elevation(place: Place, at: Moment) -> Elevation {
  sun = position(at)
  latitude = place.latitude.to_radians()
  hour_angle = sun.greenwich_hour_angle + place.longitude.to_radians()

  toward_pole = sun.declination.sin()
  toward_meridian = sun.declination.cos() * hour_angle.cos()
  west = sun.declination.cos() * hour_angle.sin()
  north = latitude.cos() * toward_pole - latitude.sin() * toward_meridian
  up = latitude.sin() * toward_pole + latitude.cos() * toward_meridian

  // `up.asin()` would be NaN if rounding took `up` past 1, with the sun straight overhead.
  up.atan2(north.hypot(west)).to_degrees()
}
