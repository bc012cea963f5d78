// Gathers lines from any number of files into one journal for each register. Lines are ordered by
// their numbers and never by their times, since a register's clock can be wrong or be set back.
import ./entry { BadLine, Entry, LineId }
import ./findings { Finding }

// One register's lines in order, each of them once, with a `lost` entry wherever some are missing.
pub data Journal { register: Text, entries: List<Entry> }

pub data UnreadableLine { file: Text, line_number: Int, reason: BadLine }

pub type Collector {
  by_register: Map<Text, List<Entry>> = Map(),
  pub readonly unreadable: List<UnreadableLine> = [],
}

pub fn Collector.new() -> Collector { Collector {} }

pub fn Collector.add_line(edit self, file: Str, line_number: Int, bytes: [u8]) {
  // A stray byte in an item's description shouldn't cost a sale. Every other field is ASCII.
  line = bytes.utf8_lossy()
  if line.is_blank() or line.trim_start().starts_with("#") { return }

  parsed = entry.parse(line) catch reason {
    @unreadable.push(UnreadableLine { file, line_number, reason })
    return
  }

  @by_register.get_or_insert(parsed.id.register, []).push(parsed)
}

// Returns the journals in order of their registers' names.
pub fn Collector.into_journals(take self, edit findings: List<Finding>) -> List<Journal> {
  var journals = List<Journal>()
  for register, entries in take @by_register {
    journals.push(Journal { register, entries: put_in_order(entries, edit findings) })
  }

  journals.sort_by(journal => journal.register[..])
  journals
}

fn put_in_order(take entries: List<Entry>, edit findings: List<Finding>) -> List<Entry> {
  entries.sort_by_int(each => each.id.number)
  var ordered = List<Entry>()
  for next in take entries {
    if edit ordered.last() is some(last) and last.id == next.id {
      if last != next and last.event is not :lost {
        findings.push(Finding { line: next.id, issue: :copies_differ })
        last.event = :lost
      }

      continue
    }

    if ordered.last() is some(last) and next.id.number - last.id.number > 1 {
      id = LineId { ..last.id, number: last.id.number + 1 }
      findings.push(Finding { line: id, issue: :lines_missing(next.id.number - id.number) })
      ordered.push(Entry { id, time: last.time, event: :lost })
    }

    ordered.push(next)
  }

  ordered
}
