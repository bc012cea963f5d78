// Decides whether a basket was sold, and accounts for its money.
part restarts

import ./basket { Basket }
import ./entry { Change, LineId }
import ./findings { Finding, Issue, money_in, money_reported }
import ./histories { History }
import ./money { Usd }
import ./sale { PaymentAt, Receipt, Sale, Tendered }
import ./transactions { Transaction }

// A basket makes one sale at most, however many times it was resumed and paid for.
pub fn settle(history: History, edit findings: List<Finding>) -> Sale? {
  // What the basket took and didn't hand back is its sale's total, and any difference is reported.
  claim history.kept()
    == (result?.total else 0) + money_reported(findings) - money_reported(old findings)

  claim if result is some(made) { is_rung_up(made) and is_from(made, history) }
  claim if result is some(made) { obeys_restart_rules(made, history) }

  takings = takings_of(history)
  var sold: Sale? = none
  var unmatched_voids = Set<LineId>()  // A part that was resumed twice is replayed twice.
  for end in history.ends().sorted_by(at => precedence(history.transaction(at))) {
    last = history.transaction(end)
    line = last.id
    made = sale_ending_at(history, end, takings, sold, edit unmatched_voids) catch issue {
      findings.push(Finding { line, issue })
      continue
    }

    if last.ending is :restarted { findings.push(Finding { line, issue: :recovered }) }
    for each in made.overage { findings.push(Finding { line, issue: :overage(each) }) }
    sold = made
  }

  for line in unmatched_voids {
    invariant money_reported(findings) == money_reported(old findings)

    findings.push(Finding { line, issue: :unmatched_void })
  }

  unexplained = takings.kept - (sold?.total else 0)
  if unexplained != 0 {
    findings.push(Finding {
      line: history.transaction(0).id,
      issue: :unexplained_money(unexplained),
    })
  }

  sold
}

// Returns the sale of the basket's transactions from its first to `end`, or fails with the reason
// why there's none. `sold` is the sale that the basket already has, if any.
fn sale_ending_at(
  history: History,
  end: Size,
  takings: Takings,
  sold: Sale?,
  edit unmatched_voids: Set<LineId>,
) -> Sale {
  proved require are_takings_of(takings, history)
  claim if fails issue { money_in(issue) == 0 }
  claim if succeeds {
    sold is none and result.receipt.id == history.transactions()[end].id
  }

  claim if succeeds {
    is_rung_up(result) and is_from(result, history) and obeys_restart_rules(result, history)
  }

  path = history.path_to(end)
  if path.any(at => history.transaction(at).is_post_voided) { fail Issue.post_voided }
  if start_issue(history.transaction(0)) is some(issue) { fail issue }
  match history.transaction(end).ending {
    :finished => sell(history, path, sold, edit unmatched_voids)
    :restarted => recover(history, path, takings, sold, edit unmatched_voids)
    :canceled => fail Issue.canceled
    :suspended => fail Issue.never_resumed
    :unfinished => fail Issue.unfinished
  }
}

// The path is rung up even if the basket is already sold, since a fault of its own comes first.
fn sell(history: History, path: [Size], sold: Sale?, edit unmatched_voids: Set<LineId>) -> Sale {
  proved require is_whole_path(path, history)

  made = replay(history, path, edit unmatched_voids)
  if sold is some(first) { fail Issue.already_sold(first.receipt.id) }
  made
}

// Rings up the basket's transactions. Fails with the reason if that's no sale.
fn replay(history: History, path: [Size], edit unmatched_voids: Set<LineId>) -> Sale {
  proved require is_whole_path(path, history)
  claim if fails issue { money_in(issue) == 0 }
  claim if succeeds { is_sale_of(result, path, history) }
  claim if succeeds and path.any(at => history.transactions()[at].payments.size > 0) {
    has_payment(result)
  }

  last = history.transaction(path[path.size - 1])
  var contents = Basket(), tendered = Tendered {}
  spec parts = path.map(at => history.transactions()[at])
  for done, at in path {
    invariant contents.changes == changes_in(parts[..done])
    invariant tendered.payments == payments_in(parts[..done])
    invariant tendered.change == parts[..done].sum(part => part.change_given)
    invariant every part in parts[..done] { not part.has_lost_lines }

    transaction = history.transaction(at)

    // Even if what's left balances, the missing lines could have held more items, or a
    // cancellation.
    if transaction.has_lost_lines { fail Issue.incomplete }

    for step in transaction.steps {
      if not contents.apply(step.change) { _ = unmatched_voids.add(step.line) }
    }

    for paid, payment in transaction.payments {
      invariant tendered.payments
        == payments_in(parts[..done]) + transaction.payments[..paid].map(each => PaymentAt {
          register: transaction.id.register,
          payment: each,
        })

      tendered.payments.push(PaymentAt { register: transaction.id.register, payment })
    }

    tendered.change += transaction.change_given
  }

  ids = path.map(at => history.transaction(at).id)
  Sale.of(receipt_of(last), contents, tendered, ids, proof_only(parts)) catch refusal {
    fail Issue.refused(refusal)
  }
}

fn start_issue(first: Transaction) -> Issue? {
  match first.start {
    :fresh => none
    :resumes(id) => :nothing_to_resume(id)
    :unknown => :incomplete
  }
}

fn receipt_of(last: Transaction) -> Receipt { Receipt { time: last.last_time, id: last.id } }

// A sale is one whole basket, and nothing else.
pub spec fn is_rung_up(sold: Sale) -> Bool {
  is_whole_basket(sold.parts)
    and (every part in sold.parts { not part.has_lost_lines })
    and sold.receipt.id == sold.parts[sold.parts.size - 1].id
    and sold.transaction_ids == sold.parts.map(part => part.id)
    and sold.basket.changes == changes_in(sold.parts)
    and sold.tendered.payments == payments_in(sold.parts)
    and sold.tendered.change == sold.parts.sum(part => part.change_given)
}

spec fn is_sale_of(sold: Sale, path: [Size], history: History) -> Bool {
  is_whole_path(path, history)
    and is_rung_up(sold)
    and is_from(sold, history)
    and sold.parts == path.map(at => history.transactions()[at])
}

spec fn is_whole_path(path: [Size], history: History) -> Bool {
  (every at in path { at < history.transactions().size })
    and is_whole_basket(path.map(at => history.transactions()[at]))
}

// The first part is a BEGIN, each other resumes the one before it, and the last ends in a sale.
spec fn is_whole_basket(parts: [Transaction]) -> Bool {
  parts.size > 0
    and parts[0].start == :fresh
    and (every at in 1..parts.size { parts[at].start == :resumes(parts[at - 1].id) })
    and parts[parts.size - 1].ending is :finished | :restarted
    and every part in parts { not part.is_post_voided }
}

spec fn changes_in(parts: [Transaction]) -> [Change] {
  parts.flat_map(part => part.steps.map(step => step.change))
}

spec fn payments_in(parts: [Transaction]) -> [PaymentAt] {
  parts.flat_map(part => part.payments.map(payment => PaymentAt {
    register: part.id.register,
    payment,
  }))
}

spec fn is_from(sold: Sale, history: History) -> Bool {
  every part in sold.parts { history.transactions().has(part) }
}
