// All that's rebuilt from a store's journals.
import ./drawers { Drawer }
import ./findings { Finding, Severity }
import ./histories
import ./journals { Collector, UnreadableLine }
import ./money { Usd }
import ./post_voids
import ./sale { Sale }
import ./settle
import ./transactions

pub data Books {
  sales: List<Sale>,        // in order of time
  drawers: List<Drawer>,    // in order of register and line
  findings: List<Finding>,  // in order of register and line
  unreadable: List<UnreadableLine>,
}

// A finding or an unreadable line, in words.
pub data Remark { severity: Severity, place: Text, message: Text }

pub fn rebuild(take collector: Collector) -> Books {
  var findings = List<Finding>()
  unreadable = copy collector.unreadable
  all_journals = collector.into_journals(edit findings)

  var all_transactions = all_journals.flat_map(journal => transactions.cut(journal))
  post_voids.apply(all_journals, edit all_transactions, edit findings)

  var sales = List<Sale>()
  for history in histories.link(all_transactions) {
    if settle.settle(history, edit findings) is some(sold) { sales.push(sold) }
  }

  var all_drawers = List<Drawer>()
  for journal in all_journals { all_drawers.append(drawers.follow(journal, edit findings)) }

  sales.sort_by(sold => sold.receipt)
  findings.sort_by(finding => finding.line)
  findings.dedup()  // A basket that was resumed twice has its first part replayed twice.
  Books { sales, drawers: all_drawers, findings, unreadable }
}

pub fn Books.has_problems(self) -> Bool {
  not @unreadable.is_empty() or @findings.any(finding => finding.issue.severity() == :problem)
}

pub fn Books.sales_total(self) -> Usd { @sales.sum(sold => sold.total) }

pub fn Books.remarks(self) -> List<Remark> {
  unreadable = @unreadable.map(line => Remark {
    severity: :problem,
    place: "{line.file}:{line.line_number}",
    message: line.reason.message,
  })

  unreadable + @findings.map(finding => Remark {
    severity: finding.issue.severity(),
    place: "{finding.line}",
    message: finding.issue.message(),
  })
}
