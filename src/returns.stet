// Takes back single units of finished sales, at what was really paid for them. A RETURN may come
// from any register, and is looked at only once the sales are settled, so it can't change one.
import ./entry { Event, LineId, LineNumber, LocalTime, ReturnSlip }
import ./findings { Finding, Issue, money_in, money_reported }
import ./journals { Journal }
import ./money { Usd }
import ./sale { Sale }

// A register splits a discount's odd cents in its own way, so an honest refund may be this far off.
const max_rounding: Usd = 0.02

pub data ReturnLine { id: LineId, time: LocalTime, slip: ReturnSlip }

// A return that counts. Its total is what was due plus any rounding, which may not be what its line
// says was handed back.
pub type Return {
  pub readonly line: ReturnLine,
  pub readonly sale: LineId,  // the receipt, or if it's unchecked, the transaction that was named
  pub readonly unit: Size?,   // its position among the sale's items, or none if it's unchecked
  pub readonly description: Text,
  pub readonly net: Usd,
  pub readonly overage: Usd,
  pub readonly tax: Usd,
  pub readonly rounding: Usd,
  pub readonly total: Usd,
}
  // It balances, and never costs the customer anything.
  claim @total == @net - @overage + @tax + @rounding
  claim @net >= 0 and 0 <= @overage <= @net + @tax and @tax >= 0 and @total >= 0
  // Rounding hides two cents at most, and only ever brings the total to what was handed back.
  claim -0.02 <= @rounding <= 0.02
  claim @rounding == 0 or @total == refunded(@line.slip)
  claim if @unit is none { @sale == @line.slip.transaction and @rounding == 0 }

pub fn Return.is_checked(self) -> Bool { @unit is not none }

// What earlier returns have taken back of one sale.
data Returned { units: Set<Size> = Set(), tax: Usd = 0, total: Usd = 0 }

// What becomes of a RETURN line. `made` is none if it's refused, and `issue` says why it's refused
// or unchecked.
data Verdict { made: Return? = none, issue: Issue? = none }

// Returns those that count, by time, then register, then number.
pub fn find(all_journals: [Journal], sales: [Sale], edit findings: List<Finding>) -> List<Return> {
  proved require all_journals.all_distinct(journal => journal.register)
  proved require sales.all_distinct(sold => sold.receipt.id)
  claim are_within_sales(result, sales)
  claim every made in result { made.is_checked() or is_older(made.sale, all_journals) }

  // Whatever the RETURN lines handed back is in a return's total, or is reported.
  claim result.sum(made => made.total) - money_reported(findings)
    == all_journals.sum(journal => journal.entries.sum(line => refunded_by_return(line.event)))
      - money_reported(old findings)

  lines = return_lines(all_journals)
  positions = find_named_sales(sales, Set.of(lines.map(line => line.slip.transaction)))
  starts = first_numbers(all_journals)
  var returned = Map<LineId, Returned>(), all = List<Return>()
  for done, line in lines {
    invariant are_within_sales(all, sales)
    invariant every made in all { made.is_checked() or is_older(made.sale, all_journals) }
    invariant every id: LineId { records(returned.get(id), all, id) }
    invariant all.sum(made => made.total) - money_reported(findings)
      == lines[..done].sum(each => refunded(each.slip)) - money_reported(old findings)

    Verdict { made, issue } = judge(line, sales, positions, starts, edit returned)
    if issue is some(reason) { findings.push(Finding { line: line.id, issue: reason }) }
    report_difference(line, made?.total else 0, edit findings)
    if take made is some(counted) { all.push(counted) }
  }

  all
}

// A return is checked against its sale if that's here, and goes unchecked if it's older than the
// journals. `positions` is from `find_named_sales`, and `starts` from `first_numbers`.
fn judge(
  line: ReturnLine,
  sales: [Sale],
  positions: Map<LineId, Size>,
  starts: Map<Text, LineNumber>,
  edit returned: Map<LineId, Returned>,
) -> Verdict {
  proved require every sold in sales {
    if returned.get(sold.receipt.id) is some(so_far) {
      so_far.tax <= sold.tax and so_far.total <= sold.total
    }
  }

  named = line.slip.transaction
  if positions.get(named) is some(at) {
    edit so_far = returned.get_or_insert(sales[at].receipt.id, Returned {})
    made = take_back(sales[at], line, edit so_far) catch issue { return Verdict { issue } }
    Verdict { made }
  } else if starts.get(named.register) is some(first) and first <= named.number {
    Verdict { issue: :no_sale_to_return(named) }
  } else {
    Verdict { made: unchecked(line), issue: :return_not_checked(named) }
  }
}

// `counted` is the return's total, with any rounding, or 0.00 if it was refused.
fn report_difference(line: ReturnLine, counted: Usd, edit findings: List<Finding>) {
  claim money_reported(findings) == money_reported(old findings) + counted - refunded(line.slip)

  owed = counted - money.total(line.slip.refunds)
  if owed != 0 {
    findings.push(Finding { line: line.id, issue: :wrong_refund(owed) })
  }
}

fn return_lines(all_journals: [Journal]) -> List<ReturnLine> {
  claim result.sum(line => refunded(line.slip))
    == all_journals.sum(journal => journal.entries.sum(line => refunded_by_return(line.event)))

  var lines = List<ReturnLine>()
  for journal in all_journals {
    for line in journal.entries {
      :take_back(slip) = line.event else continue
      lines.push(ReturnLine { id: line.id, time: line.time, slip: slip.value })
    }
  }

  lines.sort_by(line => (line.time[..], line.id))
  lines
}

// For each of the named transactions that's part of a sale, that sale's position.
fn find_named_sales(sales: [Sale], named: Set<LineId>) -> Map<LineId, Size> {
  claim every id, at in result { at < sales.size and sales[at].transaction_ids.has(id) }

  var positions = Map<LineId, Size>()
  for at, sold in sales {
    for id in sold.transaction_ids {
      if named.has(id) { positions[id] = at }
    }
  }

  positions
}

// The number of each register's first line. A sale before that is older than the journals.
fn first_numbers(all_journals: [Journal]) -> Map<Text, LineNumber> {
  proved require all_journals.all_distinct(journal => journal.register)
  claim every journal in all_journals {
    every line in journal.entries {
      line.event is :lost(:missing)
        or (result.get(journal.register) is some(first) and first <= line.id.number)
    }
  }

  var numbers = Map<Text, LineNumber>()
  for journal in all_journals {
    // With training taken out, a journal may begin with a gap.
    first = journal.entries.first_where(line => line.event is not :lost(:missing)) else continue
    numbers[journal.register] = first.id.number
  }

  numbers
}

fn unchecked(line: ReturnLine) -> Return {
  total = money.total(line.slip.refunds)
  tax = min(Usd(line.slip.tax), total)
  Return {
    line,
    sale: line.slip.transaction,
    unit: none,
    description: "",
    net: total - tax,
    overage: 0,
    tax,
    rounding: 0,
    total,
  }
}

// Fails with the reason if the sale has no such unit left.
fn take_back(sold: Sale, line: ReturnLine, edit returned: Returned) -> Return {
  proved require returned.tax <= sold.tax and returned.total <= sold.total

  // It counts at what was handed back just if that's within 0.02 of what's due, and the sale has
  // that much left.
  claim if succeeds {
    off = refunded(line.slip) - (result.net - result.overage + result.tax)
    (result.total == refunded(line.slip))
      == (-0.02 <= off <= 0.02 and (old returned).total + refunded(line.slip) <= sold.total)
  }

  // What's gone from the sale includes the rounding.
  claim if succeeds {
    returned.total == (old returned).total + result.total
      and returned.tax == (old returned).tax + result.tax
  }

  unit = choose_unit(sold, line.slip, returned.units)
    else fail Issue.no_unit_left(sold.receipt.id, line.slip.code)
  net = sold.items[unit].net
  tax = min(Usd(line.slip.tax), sold.tax - returned.tax)
  left = sold.total - returned.total
  due = min(net + tax, left)

  // Not even rounding may make a sale give back more than it took.
  handed_back = money.total(line.slip.refunds)
  is_allowed = (handed_back - due).abs() <= max_rounding and handed_back <= left
  total = if is_allowed { handed_back } else { due }

  _ = returned.units.add(unit)
  returned.tax += tax
  returned.total += total
  Return {
    line,
    sale: sold.receipt.id,
    unit,
    description: sold.items[unit].item.description,
    net,
    overage: net + tax - due,
    tax,
    rounding: total - due,
    total,
  }
}

// A line can't tell which of several units with a code came back, so the refund decides.
fn choose_unit(sold: Sale, slip: ReturnSlip, gone: Set<Size>) -> Size? {
  claim if result is some(at) { is_left(at, sold, slip.code, gone) }
  claim if result is none {
    every at in 0..sold.items.size { not is_left(at, sold, slip.code, gone) }
  }

  // If any unit is within 0.02, it's the nearest, and the earliest of a tie.
  claim if result is some(chosen) {
    every at in 0..sold.items.size {
      if is_left(at, sold, slip.code, gone) and distance(at, sold, slip) <= 0.02 {
        (distance(chosen, sold, slip), chosen) <= (distance(at, sold, slip), at)
      }
    }
  }

  // Both searches start here, so that a long sale's units that are gone are passed over just once.
  first = try first_unit_left(sold, slip.code, gone)
  nearest_unit(sold, slip, gone, first) else highest_unit(sold, slip.code, gone, first)
}

fn first_unit_left(sold: Sale, code: Text, gone: Set<Size>) -> Size? {
  claim if result is some(at) { is_left(at, sold, code, gone) }
  claim every at in 0..(result else sold.items.size) { not is_left(at, sold, code, gone) }

  for at, priced in sold.items {
    if priced.item.code == code and not gone.has(at) { return at }
  }

  none
}

// Of the units that are left, the one that best fits the refund, if any is within rounding of it.
fn nearest_unit(sold: Sale, slip: ReturnSlip, gone: Set<Size>, first: Size) -> Size? {
  proved require first < sold.items.size
  proved require every at in 0..first { not is_left(at, sold, slip.code, gone) }
  claim is_nearest(result, sold.items.size, sold, slip, gone)

  refunded_net = money.total(slip.refunds) - slip.tax
  var nearest: Size? = none, gap_to_beat = max_rounding + 0.01
  for at in first..sold.items.size {
    invariant is_nearest(nearest, at, sold, slip, gone)
    invariant gap_to_beat == if nearest is some(best) { distance(best, sold, slip) } else { 0.03 }

    priced = sold.items[at]
    gap = (priced.net - refunded_net).abs()
    if gap >= gap_to_beat or priced.item.code != slip.code or gone.has(at) { continue }
    if gap == 0 { return at }
    nearest = at
    gap_to_beat = gap
  }

  nearest
}

// Of the units that are left, the one with the highest net, and the earliest of a tie.
fn highest_unit(sold: Sale, code: Text, gone: Set<Size>, first: Size) -> Size {
  proved require is_left(first, sold, code, gone)
  claim is_left(result, sold, code, gone)

  var highest = first
  for at in first..sold.items.size {
    priced = sold.items[at]
    if priced.net > sold.items[highest].net and priced.item.code == code and not gone.has(at) {
      highest = at
    }
  }

  highest
}

pub spec fn refunded_by_return(event: Event) -> Usd {
  if event is :take_back(slip) { refunded(slip.value) } else { 0 }
}

spec fn refunded(slip: ReturnSlip) -> Usd { slip.refunds.sum(refund => Usd(refund.amount)) }

// Each checked return is of a real unit, no unit comes back twice, and no sale gives back more than
// it took, in all or in tax.
pub spec fn are_within_sales(all: [Return], sales: [Sale]) -> Bool {
  (every made in all {
    made.unit is none or any sold in sales { is_unit_of(made, sold) }
  })
    and (every receipt: LineId, unit: Size { times_returned(all, receipt, unit) <= 1 })
    and every sold in sales {
      total_returned(all, sold.receipt.id) <= sold.total
        and tax_returned(all, sold.receipt.id) <= sold.tax
    }
}

spec fn is_unit_of(made: Return, sold: Sale) -> Bool {
  made.sale == sold.receipt.id
    and sold.transaction_ids.has(made.line.slip.transaction)
    and made.unit is some(at)
    and at < sold.items.size
    and sold.items[at].item.code == made.line.slip.code
    and sold.items[at].net == made.net
}

spec fn times_returned(all: [Return], receipt: LineId, unit: Size) -> Int {
  all.count(made => made.sale == receipt and made.unit == unit)
}

spec fn total_returned(all: [Return], receipt: LineId) -> Usd {
  all.sum(made => if made.sale == receipt and made.unit is not none { made.total } else { 0 })
}

spec fn tax_returned(all: [Return], receipt: LineId) -> Usd {
  all.sum(made => if made.sale == receipt and made.unit is not none { made.tax } else { 0 })
}

spec fn records(returned: Returned?, all: [Return], receipt: LineId) -> Bool {
  total_returned(all, receipt) == (returned?.total else 0)
    and tax_returned(all, receipt) == (returned?.tax else 0)
    and every unit: Size {
      times_returned(all, receipt, unit) == 0 or (returned is some(each) and each.units.has(unit))
    }
}

spec fn is_left(at: Size, sold: Sale, code: Text, gone: Set<Size>) -> Bool {
  at < sold.items.size and sold.items[at].item.code == code and not gone.has(at)
}

// Of the sale's first `count` units, `found` is the nearest within 0.02, and the earliest of a tie.
spec fn is_nearest(
  found: Size?,
  count: Size,
  sold: Sale,
  slip: ReturnSlip,
  gone: Set<Size>,
) -> Bool {
  (if found is some(best) { best < count and is_near(best, sold, slip, gone) })
    and every at in 0..count {
      if is_near(at, sold, slip, gone) {
        found is some(best) and (distance(best, sold, slip), best) <= (distance(at, sold, slip), at)
      }
    }
}

spec fn is_near(at: Size, sold: Sale, slip: ReturnSlip, gone: Set<Size>) -> Bool {
  is_left(at, sold, slip.code, gone) and distance(at, sold, slip) <= 0.02
}

spec fn distance(at: Size, sold: Sale, slip: ReturnSlip) -> Usd {
  off = sold.items[at].net + slip.tax - refunded(slip)
  if off < 0 { -off } else { off }
}

pub spec fn is_older(id: LineId, all_journals: [Journal]) -> Bool {
  every journal in all_journals {
    every line in journal.entries {
      line.event is :lost(:missing) or line.id.register != id.register or line.id.number > id.number
    }
  }
}
