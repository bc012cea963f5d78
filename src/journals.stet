// Gathers lines from any number of files into one journal for each register. Lines are ordered by
// their numbers and never by their times, since a register's clock can be wrong or be set back.
import ./entry { BadLine, Entry, LineId }
import ./findings { Finding, money_reported }

// One register's lines in order, each of them once, with a `lost` entry wherever some are missing.
pub type Journal { pub readonly register: Text, pub readonly entries: List<Entry> }
  claim is_in_order(@entries) and every line in @entries { line.id.register == @register }

pub fn Journal.without_training(take self) -> Journal {
  claim result.register == old @register and result.entries == real_lines(old @entries)

  @entries.retain(line => line.event is not :training)
  self
}

pub spec fn real_lines(entries: [Entry]) -> [Entry] {
  entries.filter(line => line.event is not :training)
}

pub data UnreadableLine { file: Text, line_number: Int, reason: BadLine }

pub type Collector {
  by_register: Map<Text, List<Entry>> = Map(),
  pub readonly unreadable: List<UnreadableLine> = [],
}
  claim every register, entries in @by_register {
    every line in entries { line.id.register == register }
  }

pub fn Collector.new() -> Collector { Collector {} }

pub fn Collector.add_line(edit self, file: Str, line_number: Int, bytes: [u8], has_ending: Bool) {
  // A line that can be read is added to its own register's, and one that can't is listed.
  spec text = bytes.utf8_lossy()
  spec is_skipped = text.is_blank() or text.trim_start().starts_with("#")
  claim every register: Text {
    @lines_of(register)
      == (old self).lines_of(register)
        + if not is_skipped
            and entry.parse(text, has_ending) returns read_line
            and read_line.id.register == register {
              [read_line]
            } else {
              []
            }
  }

  claim if not is_skipped and entry.parse(text, has_ending) fails {
    @unreadable.size == old @unreadable.size + 1
  }

  // A stray byte in an item's description shouldn't cost a sale. Every other field is ASCII.
  line = bytes.utf8_lossy()
  if line.is_blank() or line.trim_start().starts_with("#") { return }

  parsed = entry.parse(line, has_ending) catch reason {
    @unreadable.push(UnreadableLine { file, line_number, reason })
    return
  }

  @by_register.get_or_insert(parsed.id.register, []).push(parsed)
}

// Returns the journals in order of their registers' names.
pub fn Collector.into_journals(take self, edit findings: List<Finding>) -> List<Journal> {
  // Each register has one journal, which has the lines that were read for it.
  claim result.all_distinct(journal => journal.register)
  claim result.size == (old self).by_register.size
  claim every journal in result { has_gaps_marked(journal.entries) }
  claim every journal in result {
    (old self).by_register.get(journal.register) is some(given) and has_just(journal.entries, given)
  }

  claim money_reported(findings) == money_reported(old findings)

  var journals = List<Journal>()
  for register, entries in take @by_register {
    journals.push(Journal { register, entries: put_in_order(entries, edit findings) })
  }

  journals.sort_by(journal => journal.register[..])
  journals
}

fn put_in_order(take entries: List<Entry>, edit findings: List<Finding>) -> List<Entry> {
  proved require every line in entries { line.id.register == entries[0].id.register }
  claim is_in_order(result) and every line in result {
    (old entries).size > 0 and line.id.register == (old entries)[0].id.register
  }

  claim has_just(result, old entries) and has_gaps_marked(result)
  claim money_reported(findings) == money_reported(old findings)

  entries.sort_by_int(each => each.id.number)
  spec sorted = entries
  var ordered = List<Entry>()
  for at, next in take entries {
    invariant is_in_order(ordered)
    invariant every line in ordered { line.id.register == sorted[0].id.register }
    invariant if at == 0 {
      ordered.size == 0
    } else {
      ordered.last() is some(last) and last.id == sorted[at - 1].id
    }

    invariant has_just(ordered, sorted[..at]) and has_gaps_marked(ordered)

    if edit ordered.last() is some(last) and last.id == next.id {
      if last != next and last.event is not :lost(_) {
        findings.push(Finding { line: next.id, issue: :copies_differ })
        last.event = :lost(:copies_differ)
      }

      continue
    }

    if ordered.last() is some(last) and next.id.number - last.id.number > 1 {
      id = LineId { ..last.id, number: last.id.number + 1 }
      findings.push(Finding { line: id, issue: :lines_missing(next.id.number - id.number) })
      ordered.push(Entry { id, time: last.time, event: :lost(:missing) })
    }

    ordered.push(next)
  }

  ordered
}

spec fn is_in_order(entries: [Entry]) -> Bool {
  every later in 0..entries.size {
    every at in 0..later { entries[at].id.number < entries[later].id.number }
  }
}

// No line is made up, and none is left out unless a different one has its number.
spec fn has_just(entries: [Entry], given: [Entry]) -> Bool {
  (every line in entries { line.event is :lost(_) or given.has(line) }) and every line in given {
    entries.has(line) or any other in given { other.id == line.id and other != line }
  }
}

spec fn has_gaps_marked(entries: [Entry]) -> Bool {
  every at in 1..entries.size {
    entries[at].id.number == entries[at - 1].id.number + 1 or entries[at - 1].event is :lost(_)
  }
}

spec fn Collector.lines_of(self, register: Text) -> [Entry] {
  if @by_register.get(register) is some(entries) { entries } else { [] }
}

pub proof fn ids_are_unique(all: [Journal], id: LineId) {
  require all.all_distinct(journal => journal.register)
  claim all.sum(journal => journal.entries.count(line => line.id == id))
    <= if all.any(journal => journal.register == id.register) { 1 } else { 0 }

  if all.last() is some(last) { ids_are_unique(all[..all.size - 1], id) }
}
