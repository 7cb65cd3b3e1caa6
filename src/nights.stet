// A night goes by the clock and not the sun, and is known by the date on which it begins.
import time
import ./local_time { Reading, date_of }

const noon = 12 * 60

// A night runs from 12:00 on its date until 12:00 the next day. The clamp only gives this a value
// outside the years 0 to 9999, which no calendar reaches.
pub spec fn night_of_spec(reading: Int) -> time.Date {
  time.Date.from_day_number((reading - 720).floor_div(1440).clamp(-719_528, 2_932_896))
}

pub fn night_of(reading: Reading) -> time.Date {
  claim result == night_of_spec(reading)
  claim time.epoch_day(result) * 1440 + 720 <= reading < (time.epoch_day(result) + 1) * 1440 + 720

  date_of(reading - noon)
}
