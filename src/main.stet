// rebuild-sales [--json] JOURNAL...
//
// Reads the journals and prints the books. This is the only module that touches the outside world.
import cli
import io
import ./books
import ./journals { Collector }
import ./json_report
import ./text_report

// Rebuilds finished sales from a store's register journals.
data Options {
  journals: Files,  // all of the store's journals, in any order
  json: Bool,       // write JSON in place of text
}

type Files = List<cli.File> where it.size > 0

Options is cli.Cli { journals as "JOURNAL" }

fn read_journals(files: [cli.File]) -> Collector {
  var collector = Collector()
  for file in files {
    var line_number = 0
    each_line(file.path(), line => {
      line_number += 1
      collector.add_line(file.text(), line_number, line)
    })
  }

  collector
}

// A line ends in LF or CR LF, or in a file that has no LF, in CR.
fn each_line(path: Path, handle: fn([u8])) {
  var reader = io.reader(path)
  if has_line_feed(edit reader) {
    reader.each_line(line => handle(line))
  } else {
    // To the reader, the whole file is one line.
    reader.each_line(whole => {
      for line in whole.split('\r') { handle(line) }
    })
  }
}

// Looks ahead, and consumes nothing, since a pipe can't be read twice.
fn has_line_feed(edit reader: io.Reader) -> Bool {
  while not reader.buffered().has('\n') {
    seen = reader.buffered().size
    if reader.fill(2 * seen + 1) == seen { return false }
  }

  true
}

fn main() -> u8 {
  options = cli.read<Options>("rebuild-sales") catch e { return cli.report(e) }
  collector = read_journals(options.journals) catch e { return io.report(2, "rebuild-sales: {e}") }
  rebuilt = books.rebuild(collector)
  report = if options.json { json_report.write(rebuilt) } else { text_report.write(rebuilt) }
  io.write_stdout(report) catch e {
    return io.report(3, "rebuild-sales: the report is incomplete: {e}")
  }

  if rebuilt.has_problems() {
    return io.report(1, "rebuild-sales: the report lists problems")
  }

  0
}
