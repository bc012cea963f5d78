import ./books { Books }
import ./journals { Collector }

// Writes a register's journal from events that are separated by semicolons. The line for a `?` is
// left out. The clock starts at `hour` and moves on by `tick` seconds after each line, and a time
// before an event sets it, as in `17:00:00 CLOSE`.
pub fn journal(
  register: Str,
  events: Str,
  hour: Int = 9,
  tick: Int = 1,
  first_number: Int = 1,
) -> Text {
  var text = "", clock = 3600 * hour
  for index, part in events.split(';').list() {
    var event = part.trim()
    if event.cut(' ') is (word, some(rest)) and seconds_in(word) is some(seconds) {
      clock = seconds
      event = rest
    }

    if event != "?" {
      text.add("2027-01-08T{clock_text(clock)} {register} {first_number + index} {event}\n")
    }

    clock += tick
  }

  text
}

fn seconds_in(clock: Str) -> Int? {
  [hours, minutes, seconds] = clock.split(':').list() else return none
  3600 * (try hours.to_int()) + 60 * (try minutes.to_int()) + (try seconds.to_int())
}

fn clock_text(seconds: Int) -> Text {
  "{(seconds / 3600).zero_pad(2)}:{(seconds / 60 % 60).zero_pad(2)}:{(seconds % 60).zero_pad(2)}"
}

// Reads these lines as the file test.log.
pub fn collector_of(lines: [Str]) -> Collector {
  var collector = Collector()
  for index, line in lines {
    collector.add_line("test.log", index + 1, line, has_ending: true)
  }

  collector
}

pub fn books_of(text: Str) -> Books { books.rebuild(collector_of(text.lines())) }
