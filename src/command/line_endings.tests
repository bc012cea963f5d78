// LF, CR LF and a lone CR each end one line.
import random
import server/scenarios
import /src/helpers { journal }
import ./machine { clean, run_on }
import ./samples { discounted_sale }

test "a journal's lines may end in carriage returns alone" with scenarios {
  r1 = "# Register 1\n" + journal("R1", "BEGIN; SCAN A 4.00 Soap; PAY card 4.00; END")
  expect run_on([r1.replace("\n", "\r")]) == clean("""
    Sale R1#1 at R1, 2027-01-08T09:00:03
          4.00  A Soap
          4.00  total
          4.00  paid by card

    1 sale, 4.00 in all

    """)
}

test "a journal whose lines end in CR is still read once an LF is added" with scenarios {
  sale = journal("R1", "BEGIN; SCAN A 5.00 Soap; PAY card 5.00; END", tick: 0)
  r1 = "# Register 1\n{sale}# Checked"
  r2 = journal("R2", "TRAINING NOSALE; BEGIN; SCAN B 3.00 Milk; PAY card 3.00; END", tick: 0)
  expect run_on([r1, r2].map(text => text.replace("\n", "\r") + "\n")) == clean("""
    Sale R1#1 at R1, 2027-01-08T09:00:00
          5.00  A Soap
          5.00  total
          5.00  paid by card

    Sale R2#2 at R2, 2027-01-08T09:00:00
          3.00  B Milk
          3.00  total
          3.00  paid by card

    2 sales, 8.00 in all

    """)
}

type Line = comment | blank | unreadable | training | sale
type Lines = List<Line> where it.size <= 8

const endings: List<Text> = ["\n", "\r\n", "\r"]

fn text_of(lines: Lines) -> Text {
  var text = ""
  for at, line in lines {
    text.add(match line {
      :comment => "# A comment\n"
      :blank => "\n"
      :unreadable => "2027-01-08T09:0\n"
      :training => journal("R{at}", "TRAINING NOSALE")
      :sale => journal("R{at}", discounted_sale)
    })
  }

  text
}

test "the report is the same however a journal's lines end" (lines: Lines) with scenarios {
  text = text_of(lines)
  expected = run_on([text])
  for ending in endings {
    for contents in [text, "\u{feff}{text}", text.trim_suffix("\n")] {
      expect run_on([contents.replace("\n", ending)]) == expected
    }
  }
}

test "the report is the same however the endings are mixed" (lines: Lines, seed: u64)
    with scenarios {
  text = text_of(lines)
  var rng = random.new(seed), mixed = ""
  for line in text.lines() {
    // Straight after a CR, an LF would be part of that ending.
    first = if line.is_empty() and mixed.ends_with("\r") { 1 } else { 0 }
    mixed.add("{line}{endings[first + rng.below(endings.size - first)]}")
  }

  expect run_on([mixed]) == run_on([text])
}

// The padding puts an ending's first byte at every even offset, and then at every odd one.
test "each ending counts once, wherever it falls in a long file" with scenarios {
  ending = each("\n", "\r\n", "\r")
  r1 = "# {"-".repeat(each(100_000, 100_001))}{ending.repeat(100_000)}?\n"
  expect run_on([r1]).stdout.contains("\nproblem: r1.log:100001: ")
}

test "a carriage return ends a line even in a file that has a line feed" with scenarios {
  r1 = journal("R1", discounted_sale)
  sale = r1.replace("\n", "\r")
  mixed = each("# R1\r{sale}\n", "\n# R1\r{sale}", "# {"-".repeat(100_000)}\r{sale}\n")
  expect run_on([mixed]) == run_on([r1])
}

test "a carriage return ends a line even within a description" with scenarios {
  stdout = run_on([journal("R1", "BEGIN; SCAN A 4.00 Hand\rsoap; PAY card 4.00; END")]).stdout
  expect stdout.contains(" 4.00  A Hand\n") and stdout.contains("\nproblem: r1.log:3: ")
}
