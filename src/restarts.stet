// Decides whether a basket that a restart cut off is a sale. A customer who has paid in full leaves
// with the goods, whether or not the register says END, so only the money can show it.
part of settle

// What became of a basket's money, over all of its transactions. It's worked out once, since a
// basket may be cut off any number of times.
data Takings {
  kept: Usd,
  cancellations: List<Bool>,  // for each transaction, as `History.cancellations` gives them
}

fn takings_of(history: History) -> Takings {
  claim are_takings_of(result, history)

  Takings { kept: history.money_kept(), cancellations: history.cancellations() }
}

// Of two transactions that could be the sale, one that was finished wins, then one that took a
// payment itself, and then the earlier.
fn precedence(last: Transaction) -> (Bool, Bool, Receipt) {
  (last.ending is :restarted, needs_carry_over(last), receipt_of(last))
}

// It was cut off with no payment of its own, though the transactions that it resumed may have paid
// for the basket in full.
fn needs_carry_over(last: Transaction) -> Bool {
  last.ending is :restarted and last.payments.is_empty()
}

// Returns the sale for a path that ends in a restart, or fails with the reason why there's none.
fn recover(
  history: History,
  path: [Size],
  takings: Takings,
  sold: Sale?,
  edit unmatched_voids: Set<LineId>,
) -> Sale {
  proved require is_whole_path(path, history) and are_takings_of(takings, history)
  claim if fails issue { money_in(issue) == 0 }
  claim if succeeds {
    is_sale_of(result, path, history) and obeys_restart_rules(result, history)
  }

  made = if needs_carry_over(history.transaction(path[path.size - 1])) {
    carry_over(history, path, takings, sold, edit unmatched_voids)
  } else {
    sell_if_kept(history, path, takings, sold, edit unmatched_voids)
  }

  made else fail Issue.cut_off
}

// Returns the sale if the basket has no other, and payments in earlier transactions settle it and
// weren't canceled or handed back. If not, it was just cut off, and nothing else that's wrong with
// it is reported.
fn carry_over(
  history: History,
  path: [Size],
  takings: Takings,
  sold: Sale?,
  edit unmatched_voids: Set<LineId>,
) -> Sale? {
  proved require is_whole_path(path, history) and are_takings_of(takings, history)
  claim if result is some(made) {
    is_sale_of(made, path, history) and has_payment(made) and last_payment_stands(made, history)
  }

  if sold is not none { return none }
  last_paid = try path.last_where(at => not history.transaction(at).payments.is_empty())
  if takings.cancellations[last_paid] { return none }

  var voids = Set<LineId>()
  made = sell_if_kept(history, path, takings, sold, edit voids) catch _ { return none }
  if made is not none { unmatched_voids.add_all(voids) }
  made
}

// Does as `sell` does, but returns none if another of the basket's transactions has handed some of
// the payment back.
fn sell_if_kept(
  history: History,
  path: [Size],
  takings: Takings,
  sold: Sale?,
  edit unmatched_voids: Set<LineId>,
) -> Sale? {
  proved require is_whole_path(path, history)

  made = sell(history, path, sold, edit unmatched_voids)
  if takings.kept < made.total { return none }
  made
}

spec fn obeys_restart_rules(sold: Sale, history: History) -> Bool {
  // With no END, only its money shows that a basket was sold, so it must have been paid for, and
  // the store must still have it all.
  (has_end(sold) or (has_payment(sold) and sold.total <= history.kept()))
    // If it has no payment of its own either, nothing that went on from its last one was canceled.
    and if is_carried_over(sold) { last_payment_stands(sold, history) }
}

spec fn has_end(sold: Sale) -> Bool { sold.parts.last() is some(last) and last.ending is :finished }

spec fn has_payment(sold: Sale) -> Bool { sold.tendered.payments.size > 0 }

spec fn is_carried_over(sold: Sale) -> Bool {
  sold.parts.last() is some(last) and last.ending is :restarted and last.payments.size == 0
}

spec fn last_payment_stands(sold: Sale, history: History) -> Bool {
  sold.parts.find_last_where(part => part.payments.size > 0) is some(paid)
    and any at in 0..history.transactions().size {
      history.transactions()[at] == sold.parts[paid] and not history.is_canceled_from(at)
    }
}

spec fn are_takings_of(takings: Takings, history: History) -> Bool {
  takings.kept == history.kept()
    and takings.cancellations.size == history.transactions().size
    and every at, is_marked in takings.cancellations {
      is_marked or not history.is_canceled_from(at)
    }
}
