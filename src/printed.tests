// Reads a printed calendar as an engineer would, from nothing but its text.
import time
import ./model { minute_of }

pub fn word(text: Str, index: Int) -> Str {
  text.words().get(index) else panic("a word is missing")
}

// Returns the number before a percent sign, or 0 for "off".
pub fn read_power(text: Str) -> Int {
  percent = text.words().first_where(each => each.ends_with("%")) else return 0
  percent.trim_suffix("%").to_int() else panic("that's a number")
}

// `offset` is the one that the time is read with, and `action` is the words after the time.
pub data Listed { at: Int, offset: Text, action: Text }

pub fn read_events(row: Str) -> List<Listed> {
  var events = List<Listed>()
  for event in row[41..].split_text(", ") {
    if event.ends_with("all day") { continue }
    has_date = word(event, 0).size == 10
    stamp = if has_date {
      "{word(event, 0)}T{word(event, 1)}"
    } else {
      "{word(row, 0)}T{word(event, 0)}"
    }

    offset = if stamp.size > 16 { stamp[16..] } else { word(row, 2) }
    at = time.parse("{stamp[..16]}:00{offset}") else panic("an ambiguous time: {event}")
    action = event.words().list()[if has_date { 2 } else { 1 }..].join(" ")
    events.push(Listed { at: minute_of(at), offset, action })
  }

  events
}
