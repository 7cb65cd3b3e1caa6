import math { tau }
import time

fn moment(text: Str) -> Moment { time.parse(text) else panic("that's a time") }

test "Meeus's example 25.a" {
  expect position(moment("1992-10-13T00:00:00Z")).declination.to_degrees().is_near(-7.78507, 0.0001)
}

test "the example in NREL's report on its Solar Position Algorithm, before refraction" {
  golden = Place { latitude: 39.742476, longitude: -105.1786 }
  expect elevation(golden, moment("2003-10-17T12:30:30-07:00")).is_near(39.872046, 0.01)
}

test "at a pole, the sun is level at an equinox and as high as the earth's tilt at a solstice" {
  longitude: Longitude = each(-180.0, 0.0, 77.0)
  north = Place { latitude: 90.0, longitude }
  south = Place { latitude: -90.0, longitude }
  expect elevation(north, moment("2024-03-20T03:06:00Z")).is_near(0.0, 0.01)
  expect elevation(north, moment("2024-06-20T20:51:00Z")).is_near(23.44, 0.01)
  expect elevation(south, moment("2024-06-20T20:51:00Z")).is_near(-23.44, 0.01)
}

test "the sun may be straight overhead" (hour: u16) {
  at = moment("2027-01-01T00:00:00Z") + 1h * hour
  sun = position(at)
  below = Place {
    latitude: sun.declination.to_degrees(),
    longitude: (180.0 - sun.greenwich_hour_angle.to_degrees()).floor_mod(360.0) - 180.0,
  }

  expect elevation(below, at).is_near(90.0, 0.000001)
}

// The Astronomical Almanac's short formulas, which go by the equation of time and not by sidereal
// time. They're good to about 0.01 degrees too.
fn almanac_elevation(place: Place, at: Moment) -> F64 {
  days = (at - moment("2000-01-01T12:00:00Z")).float_seconds() / 86_400.0
  mean = (280.460 + 0.9856474 * days).to_radians()
  anomaly = (357.528 + 0.9856003 * days).to_radians()
  ecliptic = mean + (1.915 * anomaly.sin() + 0.020 * (2.0 * anomaly).sin()).to_radians()
  tilt = (23.439 - 0.0000004 * days).to_radians()
  declination = (tilt.sin() * ecliptic.sin()).asin()
  equation_of_time = mean - (tilt.cos() * ecliptic.sin()).atan2(ecliptic.cos())
  hour_angle = days.floor_mod(1.0) * tau + equation_of_time + place.longitude.to_radians()
  latitude = place.latitude.to_radians()
  (
    latitude.sin() * declination.sin() + latitude.cos() * declination.cos() * hour_angle.cos()
  ).asin().to_degrees()
}

test "agrees with the Astronomical Almanac from 1800 to 2200" (place: Place, minute: u16) {
  for step in 0..1460 {
    at = moment("1800-01-01T00:00:00Z") + 2407h * step + 1m * minute
    expect elevation(place, at).is_near(almanac_elevation(place, at), 0.02)
  }
}

test "rounding keeps the zenith and the nadir within the range of an Elevation" {
  expect F64(1).atan2(0.0).to_degrees() == 90.0
  expect F64(-1).atan2(0.0).to_degrees() == -90.0
}
