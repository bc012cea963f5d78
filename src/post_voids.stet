// Cancels transactions after the fact. A POSTVOID may come from any register.
import ./entry { LineId }
import ./findings { Finding }
import ./journals { Journal }
import ./money
import ./transactions { Transaction }

pub fn apply(all_journals: [Journal], edit all: List<Transaction>, edit findings: List<Finding>) {
  var positions = Map<LineId, Size>()
  for at, transaction in all { positions[transaction.id] = at }

  for journal in all_journals {
    for line in journal.entries {
      :post_void(id, refunds) = line.event else continue
      if positions.get(id) is some(at) {
        all[at].is_post_voided = true
        all[at].refunded += money.total(refunds)
      } else {
        findings.push(Finding {
          line: line.id,
          issue: :nothing_to_post_void(id, money.total(refunds)),
        })
      }
    }
  }
}
