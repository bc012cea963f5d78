// Decides whether a basket was sold, and accounts for its money.
import ./basket { Basket }
import ./entry { Change, LineId }
import ./findings { Finding, Issue, money_in, money_reported }
import ./histories { History }
import ./money { Usd }
import ./sale { PaymentAt, Receipt, Sale, Tendered }
import ./transactions { Transaction }

// A basket makes one sale at most, however many times it was resumed and paid for.
pub fn settle(history: History, edit findings: List<Finding>) -> Sale? {
  // What the basket took and didn't hand back is its sale's total, and any difference is reported.
  claim history.kept()
    == (result?.total else 0) + money_reported(findings) - money_reported(old findings)

  claim if result is some(made) { is_rung_up(made) and is_from(made, history) }

  // With no END, only its money shows that a basket was sold, so it must have been paid for, and
  // the store must still have it all.
  claim if result is some(made) and not has_end(made) {
    has_payment(made) and made.total <= history.kept()
  }

  // If it has no payment of its own either, nothing that went on from its last one was canceled.
  claim if result is some(made) and is_carried_over(made) { last_payment_stands(made, history) }

  kept = history.money_kept()
  cancellations = history.cancellations()
  var sold: Sale? = none
  var unmatched_voids = Set<LineId>()  // A part that was resumed twice is replayed twice.
  for end in history.ends().sorted_by(at => precedence(history.transaction(at))) {
    invariant if sold is some(made) and not has_end(made) {
      has_payment(made) and made.total <= kept
    }

    last = history.transaction(end)
    line = last.id
    candidate = {
      path = whole_path(history, end)
      if is_cut_off_before_payment(last) {
        if sold is not none { fail Issue.cut_off }
        carry_over(history, path, kept, cancellations, edit unmatched_voids) else fail Issue.cut_off
      } else {
        replay(history, path, edit unmatched_voids)
      }
    } catch issue {
      findings.push(Finding { line, issue })
      continue
    }

    if sold is some(first) {
      findings.push(Finding { line, issue: :already_sold(first.receipt.id) })
    } else if last.ending is :restarted and kept < candidate.total {
      // Another transaction of the basket has handed the payment back.
      findings.push(Finding { line, issue: :cut_off })
    } else {
      if last.ending is :restarted { findings.push(Finding { line, issue: :recovered }) }
      for each in candidate.overage { findings.push(Finding { line, issue: :overage(each) }) }
      sold = candidate
    }
  }

  for line in unmatched_voids {
    invariant money_reported(findings) == money_reported(old findings)

    findings.push(Finding { line, issue: :unmatched_void })
  }

  unexplained = kept - (sold?.total else 0)
  if unexplained != 0 {
    findings.push(Finding {
      line: history.transaction(0).id,
      issue: :unexplained_money(unexplained),
    })
  }

  sold
}

// Of two transactions that could be the sale, one that was finished wins, then one that took a
// payment itself, and then the earlier.
fn precedence(last: Transaction) -> (Bool, Bool, Receipt) {
  (last.ending is :restarted, is_cut_off_before_payment(last), receipt_of(last))
}

fn is_cut_off_before_payment(last: Transaction) -> Bool {
  last.ending is :restarted and last.payments.is_empty()
}

// The positions of the basket's transactions from its first to `end`. Fails with the reason if they
// can't be a sale, whatever is in them.
fn whole_path(history: History, end: Size) -> List<Size> {
  claim if fails issue { money_in(issue) == 0 }
  claim if succeeds { is_whole_path(result, history) and result.last() == end }

  path = history.path_to(end)
  if path.any(at => history.transaction(at).is_post_voided) { fail Issue.post_voided }
  if start_issue(history.transaction(0)) is some(issue) { fail issue }
  if ending_issue(history.transaction(end)) is some(issue) { fail issue }
  path
}

// Returns the sale if payments in earlier transactions settle the basket, and weren't canceled or
// handed back. If not, it was just cut off, and nothing else that's wrong with it is reported.
fn carry_over(
  history: History,
  path: [Size],
  kept: Usd,
  cancellations: [Bool],
  edit unmatched_voids: Set<LineId>,
) -> Sale? {
  proved require is_whole_path(path, history)
  claim if result is some(made) { is_sale_of(made, path, history) and has_payment(made) }

  last_paid = try path.last_where(at => not history.transaction(at).payments.is_empty())
  if cancellations[last_paid] { return none }
  var voids = Set<LineId>()
  made = replay(history, path, edit voids) catch _ { return none }
  if kept < made.total { return none }

  unmatched_voids.add_all(voids)
  made
}

// Rings up the basket's transactions. Fails with the reason if that's no sale.
fn replay(history: History, path: [Size], edit unmatched_voids: Set<LineId>) -> Sale {
  proved require is_whole_path(path, history)
  claim if fails issue { money_in(issue) == 0 }
  claim if succeeds { is_sale_of(result, path, history) }
  claim if succeeds and path.any(at => history.transactions()[at].payments.size > 0) {
    has_payment(result)
  }

  last = history.transaction(path[path.size - 1])
  var contents = Basket(), tendered = Tendered {}
  spec parts = path.map(at => history.transactions()[at])
  for done, at in path {
    invariant contents.changes == changes_in(parts[..done])
    invariant tendered.payments == payments_in(parts[..done])
    invariant tendered.change == parts[..done].sum(part => part.change_given)
    invariant every part in parts[..done] { not part.has_lost_lines }

    transaction = history.transaction(at)

    // Even if what's left balances, the missing lines could have held more items, or a
    // cancellation.
    if transaction.has_lost_lines { fail Issue.incomplete }

    for step in transaction.steps {
      if not contents.apply(step.change) { _ = unmatched_voids.add(step.line) }
    }

    for paid, payment in transaction.payments {
      invariant tendered.payments
        == payments_in(parts[..done]) + transaction.payments[..paid].map(each => PaymentAt {
          register: transaction.id.register,
          payment: each,
        })

      tendered.payments.push(PaymentAt { register: transaction.id.register, payment })
    }

    tendered.change += transaction.change_given
  }

  ids = path.map(at => history.transaction(at).id)
  Sale.of(receipt_of(last), contents, tendered, ids, proof_only(parts)) catch refusal {
    fail Issue.refused(refusal)
  }
}

fn start_issue(first: Transaction) -> Issue? {
  match first.start {
    :fresh => none
    :resumes(id) => :nothing_to_resume(id)
    :unknown => :incomplete
  }
}

fn ending_issue(last: Transaction) -> Issue? {
  match last.ending {
    :finished => none
    :canceled => :canceled
    :suspended => :never_resumed
    // A customer who has paid in full leaves with the goods, whether or not the register says END.
    :restarted => none
    :unfinished => :unfinished
  }
}

fn receipt_of(last: Transaction) -> Receipt { Receipt { time: last.last_time, id: last.id } }

// A sale is one whole basket, and nothing else.
pub spec fn is_rung_up(sold: Sale) -> Bool {
  is_whole_basket(sold.parts)
    and (every part in sold.parts { not part.has_lost_lines })
    and sold.receipt.id == sold.parts[sold.parts.size - 1].id
    and sold.transaction_ids == sold.parts.map(part => part.id)
    and sold.basket.changes == changes_in(sold.parts)
    and sold.tendered.payments == payments_in(sold.parts)
    and sold.tendered.change == sold.parts.sum(part => part.change_given)
}

spec fn is_sale_of(sold: Sale, path: [Size], history: History) -> Bool {
  is_whole_path(path, history)
    and is_rung_up(sold)
    and is_from(sold, history)
    and sold.parts == path.map(at => history.transactions()[at])
}

spec fn is_whole_path(path: [Size], history: History) -> Bool {
  (every at in path { at < history.transactions().size })
    and is_whole_basket(path.map(at => history.transactions()[at]))
}

// The first part is a BEGIN, each other resumes the one before it, and the last ends in a sale.
spec fn is_whole_basket(parts: [Transaction]) -> Bool {
  parts.size > 0
    and parts[0].start == :fresh
    and (every at in 1..parts.size { parts[at].start == :resumes(parts[at - 1].id) })
    and parts[parts.size - 1].ending is :finished | :restarted
    and every part in parts { not part.is_post_voided }
}

spec fn has_end(sold: Sale) -> Bool { sold.parts.last() is some(last) and last.ending is :finished }

spec fn has_payment(sold: Sale) -> Bool { sold.tendered.payments.size > 0 }

spec fn is_carried_over(sold: Sale) -> Bool {
  sold.parts.last() is some(last) and last.ending is :restarted and last.payments.size == 0
}

spec fn last_payment_stands(sold: Sale, history: History) -> Bool {
  sold.parts.find_last_where(part => part.payments.size > 0) is some(paid)
    and any at in 0..history.transactions().size {
      history.transactions()[at] == sold.parts[paid] and not history.is_canceled_from(at)
    }
}

spec fn changes_in(parts: [Transaction]) -> [Change] {
  parts.flat_map(part => part.steps.map(step => step.change))
}

spec fn payments_in(parts: [Transaction]) -> [PaymentAt] {
  parts.flat_map(part => part.payments.map(payment => PaymentAt {
    register: part.id.register,
    payment,
  }))
}

spec fn is_from(sold: Sale, history: History) -> Bool {
  every part in sold.parts { history.transactions().has(part) }
}
