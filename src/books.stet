// All that's rebuilt from a store's journals.
import ./drawers { Drawer }
import ./entry { Entry, LineId }
import ./findings { Finding, Severity, money_reported }
import ./histories { History, transactions_in }
import ./journals { Collector, Journal, UnreadableLine, real_lines }
import ./money { Usd }
import ./post_voids
import ./returns { Return }
import ./sale { Sale }
import ./settle
import ./transactions { Transaction, kept }

pub data Books {
  sales: List<Sale>,        // in order of time
  returns: List<Return>,    // in order of time
  drawers: List<Drawer>,    // in order of register and line
  findings: List<Finding>,  // in order of register and line
  unreadable: List<UnreadableLine> = [],
}

// A finding or an unreadable line, in words.
pub data Remark { severity: Severity, place: Text, message: Text }

pub fn rebuild(take collector: Collector) -> Books {
  var findings = List<Finding>()
  unreadable = copy collector.unreadable
  all_journals = collector.into_journals(edit findings)
  Books { ..from_journals(all_journals, findings), unreadable }
}

// A training line's number has already shown that no line is missing there, which is its only use.
//
// This stands apart from `rebuild` so that `training_counts_for_nothing` can compare two calls of
// it, and from `tally` so that the claims there needn't mention training.
fn from_journals(take all_journals: List<Journal>, take findings: List<Finding>) -> Books {
  proved require money_reported(findings) == 0
  proved require all_journals.all_distinct(journal => journal.register)

  tally(without_training(all_journals), findings)
}

fn without_training(take all_journals: List<Journal>) -> List<Journal> {
  claim result.size == (old all_journals).size
  claim every at, journal in old all_journals {
    result[at].register == journal.register and result[at].entries == real_lines(journal.entries)
  }

  var real = List<Journal>()
  for journal in take all_journals { real.push(journal.without_training()) }
  real
}

// Training lines can be put in or taken out anywhere, and the books are just the same.
pub proof fn training_counts_for_nothing(
  a: List<Journal>,
  b: List<Journal>,
  findings: List<Finding>,
) {
  require money_reported(findings) == 0
  require a.size == b.size and a.all_distinct(journal => journal.register)
  require every at in 0..a.size {
    a[at].register == b[at].register and real_lines(a[at].entries) == real_lines(b[at].entries)
  }

  claim if from_journals(a, findings) returns one and from_journals(b, findings) returns other {
    one == other
  }
}

// Works out the books from journals that have no training in them.
fn tally(all_journals: [Journal], take findings: List<Finding>) -> Books {
  proved require money_reported(findings) == 0
  proved require all_journals.all_distinct(journal => journal.register)

  // A basket counts once. Each sale goes back to a BEGIN in the journals, by the RESUMEs that are
  // there, and no two sales share that BEGIN or any other transaction.
  claim every sold in result.sales { is_sale_in(sold, all_journals) }
  claim every id: LineId { result.sales.count(sold => has_part(sold, id)) <= 1 }

  // No unit is returned twice, and a sale's returns never total more than it took. One goes
  // unchecked only if its sale is older than the journals.
  claim returns.are_within_sales(result.returns, result.sales)
  claim every made in result.returns {
    made.is_checked() or returns.is_older(made.sale, all_journals)
  }

  // Every cent that the registers took and didn't hand back is in the sales, less the returns, or
  // is reported.
  claim net_sales(result) + money_reported(result.findings) == kept_by_store(all_journals)

  // So the books only show no problems if the sales and returns explain all of it.
  claim result.has_problems() or net_sales(result) == kept_by_store(all_journals)

  // Every line that moves cash is in just one of the store's drawers.
  claim result.drawers.flat_map(drawer => drawer.lines) == drawer_lines(all_journals)

  baskets = histories.link(find_transactions(all_journals, edit findings))
  var sales = find_sales(baskets, edit findings)
  sales.sort_by(sold => sold.receipt)
  proof receipts_differ(sales)
  all_returns = returns.find(all_journals, sales, edit findings)
  all_drawers = find_drawers(all_journals, edit findings)

  findings.sort_by(finding => finding.line)
  Books { sales, returns: all_returns, drawers: all_drawers, findings }
}

fn find_transactions(all_journals: [Journal], edit findings: List<Finding>) -> List<Transaction> {
  proved require all_journals.all_distinct(journal => journal.register)
  claim every each in result { is_in(each, all_journals) }
  claim every id: LineId { result.count(each => each.id == id) <= 1 }
  claim result.sum(each => kept(each)) + money_reported(findings)
    == kept_by_baskets(all_journals) + money_reported(old findings)

  var all = all_journals.flat_map(journal => transactions.cut(journal))
  prove all.sum(each => kept(each)) == all_journals.sum(
    journal => journal.entries.sum(line => transactions.money_taken(line.event))
  )
  prove every id: LineId {
    all.count(each => each.id == id)
      <= all_journals.sum(journal => journal.entries.count(line => line.id == id))
  }

  prove every id: LineId { all.count(each => each.id == id) <= 1 } by {
    journals.ids_are_unique(all_journals, id)
  }

  post_voids.apply(all_journals, edit all, edit findings)
  all
}

fn find_sales(baskets: [History], edit findings: List<Finding>) -> List<Sale> {
  claim every sold in result {
    settle.is_rung_up(sold) and every part in sold.parts { transactions_in(baskets).has(part) }
  }

  claim every id: LineId {
    result.count(sold => has_part(sold, id))
      <= transactions_in(baskets).count(each => each.id == id)
  }

  claim result.sum(sold => sold.total) + money_reported(findings)
    == baskets.sum(history => history.kept()) + money_reported(old findings)

  var sales = List<Sale>()
  for at, history in baskets {
    invariant every sold in sales {
      settle.is_rung_up(sold) and every part in sold.parts { transactions_in(baskets).has(part) }
    }

    // A basket makes one sale at most, and only from its own transactions.
    invariant every id: LineId {
      sales.count(sold => has_part(sold, id))
        <= transactions_in(baskets[..at]).count(each => each.id == id)
    }

    if settle.settle(history, edit findings) is some(sold) {
      prove every id: LineId {
        if has_part(sold, id) { history.transactions().count(each => each.id == id) >= 1 }
      }

      sales.push(sold)
    }
  }

  sales
}

fn find_drawers(all_journals: [Journal], edit findings: List<Finding>) -> List<Drawer> {
  claim result.flat_map(drawer => drawer.lines) == drawer_lines(all_journals)
  claim money_reported(findings) == money_reported(old findings)

  var all = List<Drawer>()
  for journal in all_journals { all.append(drawers.follow(journal, edit findings)) }

  all
}

pub fn Books.has_problems(self) -> Bool {
  not @unreadable.is_empty() or @findings.any(finding => finding.issue.severity() == :problem)
}

pub fn Books.sales_total(self) -> Usd { @sales.sum(sold => sold.total) }

pub fn Books.returns_total(self) -> Usd { @returns.sum(made => made.total) }

pub fn Books.net_total(self) -> Usd { @sales_total() - @returns_total() }

pub fn Books.remarks(self) -> List<Remark> {
  // No finding is left out, or made to look less serious.
  claim result.size == @unreadable.size + @findings.size
  claim every at, finding in @findings {
    remark = result[@unreadable.size + at]
    (remark.severity, remark.place, remark.message)
      == (finding.issue.severity(), "{finding.line}", finding.issue.message())
  }

  unreadable = @unreadable.map(line => Remark {
    severity: :problem,
    place: "{line.file}:{line.line_number}",
    message: line.reason.message,
  })

  unreadable + @findings.map(finding => Remark {
    severity: finding.issue.severity(),
    place: "{finding.line}",
    message: finding.issue.message(),
  })
}

spec fn net_sales(books: Books) -> Usd {
  books.sales.sum(sold => sold.total) - books.returns.sum(made => made.total)
}

// All that was paid, less all change and refunds, as the lines themselves give it.
spec fn kept_by_store(all_journals: [Journal]) -> Usd {
  kept_by_baskets(all_journals) - all_journals.sum(
    journal => journal.entries.sum(line => returns.refunded_by_return(line.event))
  )
}

// The same, without the RETURN lines.
spec fn kept_by_baskets(all_journals: [Journal]) -> Usd {
  all_journals.sum(journal => journal.entries.sum(line => transactions.money_taken(line.event)))
    - all_journals.sum(
      journal => journal.entries.sum(line => post_voids.refunded_by_post_void(line.event))
    )
}

spec fn drawer_lines(all_journals: [Journal]) -> [Entry] {
  all_journals.flat_map(journal => journal.entries.filter(line => drawers.needs_drawer(line.event)))
}

spec fn is_sale_in(sold: Sale, all_journals: [Journal]) -> Bool {
  settle.is_rung_up(sold) and every part in sold.parts { is_in(part, all_journals) }
}

spec fn has_part(sold: Sale, id: LineId) -> Bool { sold.parts.any(part => part.id == id) }

spec fn is_in(part: Transaction, all_journals: [Journal]) -> Bool {
  any journal in all_journals { transactions.starts_in(part.id, part.start, journal.entries) }
}

// Two sales with one receipt would share its transaction.
proof fn receipts_differ(sales: [Sale]) {
  require every sold in sales { settle.is_rung_up(sold) }
  require every id: LineId { sales.count(sold => has_part(sold, id)) <= 1 }
  claim sales.all_distinct(sold => sold.receipt.id)

  if sales.size > 0 { receipts_differ(sales[..sales.size - 1]) }
}
