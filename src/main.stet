// rebuild-sales [--json] JOURNAL...
//
// Reads the journals and prints the books. This is the only module that touches the outside world.
import cli
import io
import ./books
import ./journals { Collector }
import ./json_report
import ./text_report

// Rebuilds finished sales from a store's register journals.
data Options {
  journals: Files,  // all of the store's journals, in any order
  json: Bool,       // write JSON in place of text
}

type Files = List<cli.File> where it.size > 0

Options is cli.Cli { journals as "JOURNAL" }

fn read_journals(files: [cli.File]) -> Collector {
  var collector = Collector()
  for file in files {
    var line_number = 0
    each_line(file.path(), (line, has_ending) => {
      line_number += 1
      collector.add_line(file.text(), line_number, line, has_ending)
    })
  }

  collector
}

const byte_order_mark = "\u{feff}"
const line_endings = ascii_set("\r\n")

// LF, CR LF and a lone CR each end one line. `handle` gets each line, and whether it has an ending.
fn each_line(path: Path, handle: fn([u8], Bool)) {
  var reader = io.reader(path)
  skip_prefix(edit reader, byte_order_mark)
  while reader.fill(1) > 0 {
    size = next_line_size(edit reader)
    handle(reader.buffered()[..size], size < reader.buffered().size)
    reader.skip(size)
    skip_prefix(edit reader, "\r")
    skip_prefix(edit reader, "\n")
  }
}

// Buffers the next line, and returns its size without its ending.
fn next_line_size(edit reader: io.Reader) -> Size {
  loop {
    if reader.buffered().find_in(line_endings) is some(at) { return at }

    // Each search starts from the line's beginning, so the buffer is doubled to keep a long line
    // from taking quadratic time. With the 1, even an empty buffer grows unless the file has ended.
    seen = reader.buffered().size
    if reader.fill(2 * seen + 1) == seen { return seen }
  }
}

fn skip_prefix(edit reader: io.Reader, prefix: [u8]) {
  _ = reader.fill(prefix.size)
  if reader.buffered().starts_with(prefix) { reader.skip(prefix.size) }
}

fn main() -> u8 {
  options = cli.read<Options>("rebuild-sales") catch e { return cli.report(e) }
  collector = read_journals(options.journals) catch e { return io.report(2, "rebuild-sales: {e}") }
  rebuilt = books.rebuild(collector)
  report = if options.json { json_report.write(rebuilt) } else { text_report.write(rebuilt) }
  io.write_stdout(report) catch e {
    return io.report(3, "rebuild-sales: the report is incomplete: {e}")
  }

  if rebuilt.has_problems() {
    return io.report(1, "rebuild-sales: the report lists problems")
  }

  0
}
