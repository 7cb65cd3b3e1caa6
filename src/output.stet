// What the calendar and the list for a spreadsheet share.
import ./lamps { Event }
import ./local_time { format_time, time_of }

// `text` is for standard output, and each warning is a line for standard error.
pub data Output { text: Text, warnings: List<Text> = [] }

// Gives the time that an event was set for if the clock has skipped it, and is otherwise empty.
pub fn skipped_remark(event: Event) -> Text {
  if event.due is some(due) and due != event.at + event.offset.minutes {
    " (for the skipped {format_time(time_of(due))})"
  } else {
    ""
  }
}
