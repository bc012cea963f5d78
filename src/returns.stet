// Takes back single units of finished sales, at what was really paid for them. A RETURN may come
// from any register, and is looked at only once the sales are settled, so it can't change one.
import ./entry { Event, LineId, LineNumber, LocalTime, ReturnSlip }
import ./findings { Finding, Issue, money_in, money_reported }
import ./journals { Journal }
import ./money { Usd }
import ./sale { Sale }

pub data ReturnLine { id: LineId, time: LocalTime, slip: ReturnSlip }

// A return that counts. Its total is what was due, whatever its line says was handed back.
pub type Return {
  pub readonly line: ReturnLine,
  pub readonly sale: LineId,  // the receipt, or if it's unchecked, the transaction that was named
  pub readonly unit: Size?,   // its position among the sale's items, or none if it's unchecked
  pub readonly description: Text,
  pub readonly net: Usd,
  pub readonly overage: Usd,
  pub readonly tax: Usd,
  pub readonly total: Usd,
}

pub fn Return.is_checked(self) -> Bool { @unit is not none }

// What earlier returns have taken back of one sale.
data Returned { units: Set<Size> = Set(), tax: Usd = 0, total: Usd = 0 }

// Returns those that count, by time, then register, then number.
pub fn find(all_journals: [Journal], sales: [Sale], edit findings: List<Finding>) -> List<Return> {
  // Whatever the RETURN lines handed back is in a return's total, or is reported.
  claim result.sum(made => made.total) - money_reported(findings)
    == all_journals.sum(journal => journal.entries.sum(line => money_refunded(line.event)))
      - money_reported(old findings)

  lines = return_lines(all_journals)
  positions = find_named_sales(sales, Set.of(lines.map(line => line.slip.transaction)))
  starts = first_numbers(all_journals)
  var returned = Map<LineId, Returned>(), all = List<Return>()
  for done, line in lines {
    invariant all.sum(made => made.total) - money_reported(findings)
      == lines[..done].sum(each => refunded(each.slip)) - money_reported(old findings)

    made = {
      named = line.slip.transaction
      if positions.get(named) is some(at) {
        take_back(sales[at], line, edit returned.get_or_insert(sales[at].receipt.id, Returned {}))
      } else if starts.get(named.register) is some(first) and first <= named.number {
        fail Issue.no_sale_to_return(named)
      } else {
        findings.push(Finding { line: line.id, issue: :return_not_checked(named) })
        unchecked(line)
      }
    } catch issue {
      findings.push(Finding { line: line.id, issue })
      report_difference(line, 0, edit findings)
      continue
    }

    report_difference(line, made.total, edit findings)
    all.push(made)
  }

  all
}

fn return_lines(all_journals: [Journal]) -> List<ReturnLine> {
  claim result.sum(line => refunded(line.slip))
    == all_journals.sum(journal => journal.entries.sum(line => money_refunded(line.event)))

  var lines = List<ReturnLine>()
  for journal in all_journals {
    for line in journal.entries {
      :take_back(slip) = line.event else continue
      lines.push(ReturnLine { id: line.id, time: line.time, slip: slip.value })
    }
  }

  lines.sort_by(line => (line.time[..], line.id))
  lines
}

// For each of the named transactions that's part of a sale, that sale's position.
fn find_named_sales(sales: [Sale], named: Set<LineId>) -> Map<LineId, Size> {
  var positions = Map<LineId, Size>()
  for at, sold in sales {
    for id in sold.transaction_ids {
      if named.has(id) { positions[id] = at }
    }
  }

  positions
}

// The number of each register's first line. A sale before that is older than the journals.
fn first_numbers(all_journals: [Journal]) -> Map<Text, LineNumber> {
  var numbers = Map<Text, LineNumber>()
  for journal in all_journals {
    // With training taken out, a journal may begin with a gap.
    first = journal.entries.first_where(line => line.event is not :lost(:missing)) else continue
    numbers[journal.register] = first.id.number
  }

  numbers
}

fn unchecked(line: ReturnLine) -> Return {
  total = money.total(line.slip.refunds)
  tax = min(Usd(line.slip.tax), total)
  Return {
    line,
    sale: line.slip.transaction,
    unit: none,
    description: "",
    net: total - tax,
    overage: 0,
    tax,
    total,
  }
}

// Fails with the reason if the sale has no such unit left.
fn take_back(sold: Sale, line: ReturnLine, edit returned: Returned) -> Return {
  unit = choose_unit(sold, line.slip, returned.units)
    else fail Issue.no_unit_left(sold.receipt.id, line.slip.code)
  net = sold.items[unit].net
  tax = min(Usd(line.slip.tax), sold.tax - returned.tax)
  total = min(net + tax, sold.total - returned.total)

  _ = returned.units.add(unit)
  returned.tax += tax
  returned.total += total
  Return {
    line,
    sale: sold.receipt.id,
    unit,
    description: sold.items[unit].item.description,
    net,
    overage: net + tax - total,
    tax,
    total,
  }
}

// A line can't tell which of several units with a code came back, so the refund decides.
fn choose_unit(sold: Sale, slip: ReturnSlip, gone: Set<Size>) -> Size? {
  refunded_net = money.total(slip.refunds) - slip.tax
  var highest: Size? = none
  for at, priced in sold.items {
    if priced.item.code != slip.code or gone.has(at) { continue }
    if priced.net == refunded_net { return at }
    if highest is some(best) and sold.items[best].net >= priced.net { continue }
    highest = at
  }

  highest
}

fn report_difference(line: ReturnLine, due: Usd, edit findings: List<Finding>) {
  claim money_reported(findings) == money_reported(old findings) + due - refunded(line.slip)

  owed = due - money.total(line.slip.refunds)
  if owed != 0 {
    findings.push(Finding { line: line.id, issue: :wrong_refund(owed) })
  }
}

pub spec fn money_refunded(event: Event) -> Usd {
  if event is :take_back(slip) { refunded(slip.value) } else { 0 }
}

spec fn refunded(slip: ReturnSlip) -> Usd { slip.refunds.sum(refund => Usd(refund.amount)) }
