// Decides whether a basket was sold, and accounts for its money.
import ./basket { Basket }
import ./findings { Finding, Issue }
import ./sale { PaymentAt, Receipt, Sale, Tendered }
import ./transactions { Transaction }

pub fn settle(transaction: Transaction, edit findings: List<Finding>) -> Sale? {
  sold = replay(transaction, edit findings) catch issue {
    findings.push(Finding { line: transaction.id, issue })
    none
  }

  unexplained = transaction.money_kept() - (sold?.total else 0)
  if unexplained != 0 {
    findings.push(Finding { line: transaction.id, issue: :unexplained_money(unexplained) })
  }

  sold
}

// Fails with the reason if there's no sale.
fn replay(transaction: Transaction, edit findings: List<Finding>) -> Sale {
  if transaction.ending is :unfinished { fail Issue.unfinished }

  // Even if what's left balances, the missing lines could have held more items, or a cancellation.
  if transaction.start is :unknown or transaction.has_lost_lines { fail Issue.incomplete }

  var contents = Basket()
  for step in transaction.steps {
    if not contents.apply(step.change) {
      findings.push(Finding { line: step.line, issue: :unmatched_void })
    }
  }

  tendered = Tendered {
    payments: transaction.payments.map(payment => PaymentAt {
      register: transaction.id.register,
      payment,
    }),
    change: transaction.change_given,
  }

  receipt = Receipt { id: transaction.id, time: transaction.last_time }
  Sale.of(receipt, contents, tendered) catch refusal { fail Issue.refused(refusal) }
}
