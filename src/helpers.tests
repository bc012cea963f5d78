import ./books { Books }
import ./journals { Collector }

// Writes a register's journal from events that are separated by semicolons. Lines are numbered from
// 1 and are a second apart, and the line for a `?` is left out.
pub fn journal(register: Str, events: Str, hour: Int = 9) -> Text {
  var text = ""
  for index, event in events.split(';').list() {
    if event.trim() == "?" { continue }
    clock = "{hour.zero_pad(2)}:{(index / 60).zero_pad(2)}:{(index % 60).zero_pad(2)}"
    text.add("2027-01-08T{clock} {register} {index + 1} {event.trim()}\n")
  }

  text
}

pub fn books_of(text: Str) -> Books {
  var collector = Collector()
  for index, line in text.lines() {
    collector.add_line("test.log", index + 1, line, has_ending: true)
  }

  books.rebuild(collector)
}
