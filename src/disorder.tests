// Rules that have to hold even for journals that make no sense.
import random
import ./helpers { books_of }
import ./json_report

// `kept` is the cents that a move takes in, less what it hands back. A `*` stands for any line's
// id, and a `?` for a missing line.
table Move  | events: Str                      | kept: Int {
  begin     | "BEGIN"                          | 0
  suspended | "BEGIN;SCAN A 1.00;SUSPEND"      | 0
  resume    | "RESUME *"                       | 0
  resold    | "RESUME *;PAY cash 1.00;END"     | 100
  recovered | "RESUME *;PAY card 1.00;RESTART" | 100
  passed_on | "RESUME *;SUSPEND"               | 0
  scan      | "SCAN A 1.00"                    | 0
  void      | "VOID A 1.00"                    | 0
  offer     | "OFFER X 1.00 A A"               | 0
  coupon    | "COUPON C 2.00"                  | 0
  pay       | "PAY cash 1.00"                  | 100
  change    | "CHANGE 1.00"                    | -100
  end       | "END"                            | 0
  suspend   | "SUSPEND"                        | 0
  cancel    | "CANCEL card 1.00"               | -100
  post_void | "POSTVOID * cash 1.00"           | -100
  take_back | "RETURN * A 0.00 cash 1.00"      | -100
  overpaid  | "RETURN * A 0.50 card 2.00"      | -200
  cent_over | "RETURN * A 0.00 cash 1.01"      | -101
  cent_shy  | "RETURN * A 0.00 cash 0.99"      | -99
  unpaid    | "RETURN * A 0.00"                | 0
  too_old   | "RETURN R0#0 A 0.50 cash 1.00"   | -100
  restart   | "RESTART"                        | 0
  open      | "OPEN 5.00"                      | 0
  close     | "CLOSE"                          | 0
  gap       | "?"                              | 0
}

data Day { lines: List<Text>, kept: Int }

// Training moves are written as NOSALE, which does nothing, unless `has_training` is set. Before a
// register's first real line that's TRAINING NOSALE, since a real one would make its journal go
// further back. Each scan's description is its own line's id.
fn disorderly_day(seed: u64, has_training: Bool = true) -> Day {
  var rng = random.new(seed), day = Day { lines: [], kept: 0 }, numbers = [0, 0]
  var starts: List<Text> = ["R0#1", "R1#4"], has_begun = [false, false]
  for _ in 0..40 {
    till = rng.below(2)
    move = if rng.below(2) == 0 {
      Move.all[rng.below(6)]
    } else {
      Move.all[rng.below(Move.all.size)]
    }

    is_training = rng.below(8) == 0
    if not is_training { day.kept += move.kept }

    for template in move.events.split(';') {
      numbers[till] += 1
      if template == "?" { continue }
      id = "R{till}#{numbers[till]}"
      if template == "BEGIN" or template == "RESUME *" { starts.push(id) }

      var event = template.replace("*", starts[rng.below(starts.size)])
      if event.starts_with("SCAN") { event += " {id}" }
      if not is_training {
        has_begun[till] = true
      } else if has_training {
        event = "TRAINING {event}"
      } else {
        event = if has_begun[till] { "NOSALE" } else { "TRAINING NOSALE" }
      }

      day.lines.push("2027-01-08T09:00:0{rng.below(3)} R{till} {numbers[till]} {event}")
    }
  }

  day
}

fn report_of(lines: [Text]) -> Text { json_report.write(books_of(lines.join("\n"))) }

test "every cent is in a sale or a return, or is reported" (seed: u64) {
  day = disorderly_day(seed)
  books = books_of(day.lines.join("\n"))
  reported = books.findings.sum(finding => match finding.issue {
    :unexplained_money(amount) | :wrong_refund(amount) => amount.units
    :nothing_to_post_void(_, refunded) => -refunded.units
    else => 0
  })

  expect books.net_total().units + reported == day.kept
}

test "no scan is sold twice" (seed: u64) {
  sales = books_of(disorderly_day(seed).lines.join("\n")).sales
  scans = sales.flat_map(sold => sold.items.map(priced => priced.item.description))
  expect Set.of(scans).size == scans.size
}

test "no scan comes back twice, and no sale gives back more than it took" (seed: u64) {
  refund = each("", "card 1.02")
  var lines = disorderly_day(seed).lines
  for at, id in books_of(lines.join("\n")).sales.flat_map(sold => sold.transaction_ids) {
    for again in 0..3 {
      lines.push("2027-01-08T09:00:01 R9 {3 * at + again} RETURN {id} A 0.50 {refund}")
    }
  }

  books = books_of(lines.join("\n"))
  checked = books.returns.filter(made => made.is_checked())
  expect Set.of(checked.map(made => made.description)).size == checked.size
  for sold in books.sales {
    own = checked.filter(made => made.sale == sold.receipt.id)
    expect not own.is_empty() and own.sum(made => made.total) <= sold.total
  }
}

test "returns change no sale" (seed: u64) {
  lines = disorderly_day(seed).lines
  without = lines.map(line => match line.cut_text("RETURN") {
    (start, some(_)) => "{start}NOSALE"
    else => copy line
  })

  expect report_of(lines).cut_text(`"returns":`).0 == report_of(without).cut_text(`"returns":`).0
}

test "resuming a sale that has no END, and restarting again, loses no sale" (seed: u64) {
  var lines = disorderly_day(seed).lines
  before = books_of(lines.join("\n"))
  for at, finding in before.findings.filter(each => each.issue is :recovered) {
    lines.push("2027-01-08T10:00:00 R9 {2 * at} RESUME {finding.line}")
    lines.push("2027-01-08T10:00:00 R9 {2 * at + 1} RESTART")
  }

  expect books_of(lines.join("\n")).sales.size == before.sales.size
}

test "training changes nothing in the report" (seed: u64) {
  expect report_of(disorderly_day(seed).lines)
    == report_of(disorderly_day(seed, has_training: false).lines)
}

test "repeating and reordering the lines changes nothing in the report" (seed: u64) {
  lines = disorderly_day(seed).lines
  var mixed = lines + lines, rng = random.new(seed)
  rng.shuffle(edit mixed)
  expect report_of(mixed) == report_of(lines)
}
