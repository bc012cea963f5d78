// Cancels transactions after the fact. A POSTVOID may come from any register.
import ./entry { Event, LineId }
import ./findings { Finding, money_reported }
import ./journals { Journal }
import ./money { Usd }
import ./transactions { Transaction, kept }

pub fn apply(all_journals: [Journal], edit all: List<Transaction>, edit findings: List<Finding>) {
  // Each refund is taken off a transaction's money, or is reported.
  claim all.sum(each => kept(each)) + money_reported(findings)
    == (old all).sum(each => kept(each))
      + money_reported(old findings)
      - all_journals.sum(journal => journal.entries.sum(line => refunded_by_post_void(line.event)))

  claim all.size == old all.size
  claim every at, each in all {
    each == Transaction {
      ..(old all)[at],
      is_post_voided: each.is_post_voided,
      refunded: each.refunded,
    }
  }

  var positions = Map<LineId, Size>()
  for at, transaction in all { positions[transaction.id] = at }

  for journal in all_journals {
    for line in journal.entries {
      :post_void(id, refunds) = line.event else continue
      if positions.get(id) is some(at) {
        all[at].is_post_voided = true
        all[at].refunded += money.total(refunds)
      } else {
        findings.push(Finding {
          line: line.id,
          issue: :nothing_to_post_void(id, money.total(refunds)),
        })
      }
    }
  }
}

pub spec fn refunded_by_post_void(event: Event) -> Usd {
  if event is :post_void(_, refunds) { refunds.sum(refund => Usd(refund.amount)) } else { 0 }
}
