import random
import ./discounts { Overage }
import ./findings { Issue }
import ./helpers { books_of, journal }
import ./money { Usd }

// Describes each sale, and then each finding. R1 starts with its drawer open.
fn outcome(text: Str) -> List<Text> {
  books = books_of(text + "2027-01-08T07:00:00 R1 0 OPEN 0.00\n")
  expect books.unreadable == []
  books.sales.map(sold => "{sold.receipt.id} sold {sold.total} at {sold.register}")
    + books.findings.map(finding => "{finding.line} {finding.issue}")
}

fn at_r1(events: Str) -> List<Text> { outcome(journal("R1", events)) }

const card_sale = "BEGIN; SCAN A 3.00; PAY card 3.00; END"

test "a sale follows its voids, offers and coupons" {
  expect at_r1(
    "BEGIN; SCAN A 3.00; SCAN A 3.00; OFFER X 1.00 A A; SCAN A 3.00; OFFER X 3.00 A A A;"
      + "VOID A 3.00; OFFER X 1.00 A A; COUPON C 0.50 A; TAX 0.36; PAY cash 5.00; CHANGE 0.14; END"
  ) == ["R1#1 sold 4.86 at R1"]
}

test "sales are in order of time" {
  expect outcome(journal("R1", card_sale, hour: 10) + journal("R2", card_sale))
    == ["R2#1 sold 3.00 at R2", "R1#1 sold 3.00 at R1"]
}

test "sales at the same time are in order of their receipts" {
  expect outcome(
    journal("R1", suspended, hour: 8)
      + journal("R2", card_sale)
      + journal("R3", "RESUME R1#1; NOSALE; PAY card 3.00; END")
  ) == ["R2#1 sold 3.00 at R2", "R3#1 sold 3.00 at R3"]
}

test "training counts for nothing" {
  expect at_r1("TRAINING BEGIN; TRAINING SCAN A 3.00; TRAINING PAY cash 3.00; TRAINING END") == []
}

test "a basket that doesn't balance is left out, and its money is reported" {
  expect at_r1("BEGIN; SCAN A 3.00; PAY cash 5.00; CHANGE 2.01; END")
    == ["R1#1 refused(unbalanced(3.00, 2.99))", "R1#1 unexplained_money(2.99)"]
}

test "a coupon that was taken off for an item that was never scanned is overage" {
  expect at_r1("BEGIN; SCAN B 25.00; COUPON M 1.00 A; PAY card 24.00; END") == [
    "R1#1 sold 24.00 at R1",
    "R1#1 {Issue.overage(Overage { kind: :coupon, code: "M", amount: 1.00 })}",
  ]
}

test "stray coupons make no sale of a basket that's empty, below 0.00, or cut off unpaid" {
  expect at_r1("BEGIN; COUPON M 1.00 A; TAX 1.00; END") == ["R1#1 refused(no_items)"]
  expect at_r1("BEGIN; SCAN B 0.99; COUPON M 1.00 A; CHANGE 0.01; END")
    == ["R1#1 refused(unbalanced(0.99, -0.01))", "R1#1 unexplained_money(-0.01)"]
  expect at_r1("BEGIN; SCAN B 1.00; COUPON M 1.00 A; RESTART") == ["R1#1 cut_off"]
}

test "a stray coupon that was voided isn't taken off" {
  expect at_r1("BEGIN; SCAN B 3.00; COUPON M 1.00 A; VOIDCOUPON M; PAY card 2.00; END")
    == ["R1#1 refused(unbalanced(3.00, 2.00))", "R1#1 unexplained_money(2.00)"]
}

// B is in the basket, A was voided and Z was never scanned. The register takes off each discount
// that names B, and any of the others.
test "a basket is a sale if all or none of its stray coupons were taken off" (seed: u64) {
  var rng = random.new(seed), events = "BEGIN; SCAN A 5.00; SCAN B 4.00; SCAN C 3.00"
  var due = 7, taken_off = 0, strays = List<Overage>()
  for number in 0..rng.below(5) {
    kind = if rng.below(4) == 0 { "OFFER" } else { "COUPON" }
    codes = ["A", "Z", "A Z", "Z B"][rng.below(4)]
    amount = if codes == "Z B" { rng.below(2) } else { rng.below(5) }
    events += "; {kind} D{9 - number} {amount}.00 {codes}"
    if codes == "Z B" {
      due -= amount
    } else {
      if rng.below(4) > 0 { taken_off += amount }
      if kind == "COUPON" and amount > 0 {
        strays.push(Overage { kind: :coupon, code: "D{9 - number}", amount: Usd(amount) })
      }
    }
  }

  paid = due - taken_off
  ending = ["END", "RESTART", "RESTART; RESUME R1#1; RESTART"][rng.below(3)]
  books = books_of(
    journal("R1", "{events}; VOID A 5.00; PAY cash 20.00; CHANGE {20 - paid}.00; {ending}")
  )
  sales = books.sales.map(sold => (sold.total, copy sold.overage))
  if taken_off == 0 {
    expect sales == [(Usd(paid), [])]
  } else if paid >= 0 and Usd(taken_off) == strays.sum(each => Usd(each.amount)) {
    expect sales == [(Usd(paid), strays)]
  } else {
    expect sales == [] and books.has_problems()
  }
}

test "a void that matches nothing cancels nothing" {
  expect at_r1("BEGIN; VOID A 3.00; SCAN A 3.00; PAY card 3.00; END")
    == ["R1#1 sold 3.00 at R1", "R1#2 unmatched_void"]
}

test "a basket with missing lines is left out, even if the rest balances" {
  expect at_r1("BEGIN; SCAN A 3.00; ?; PAY card 3.00; END; {card_sale}") == [
    "R1#6 sold 3.00 at R1",
    "R1#1 incomplete",
    "R1#1 unexplained_money(3.00)",
    "R1#3 lines_missing(1)",
  ]
  expect outcome(journal("R2", "?; SCAN A 3.00; PAY card 3.00; END"))
    == ["R2#2 incomplete", "R2#2 unexplained_money(3.00)"]
}

test "a basket that's never closed doesn't leak into the next" {
  expect at_r1("BEGIN; SCAN B 1.00; {card_sale}; BEGIN; SCAN B 1.00; PAY card 1.00") == [
    "R1#3 sold 3.00 at R1",
    "R1#1 unfinished",
    "R1#7 unfinished",
    "R1#7 unexplained_money(1.00)",
  ]
}

test "a basket whose items were all voided is no sale, and no problem" {
  text = journal("R1", "BEGIN; SCAN A 3.00; VOID A 3.00; END")
  expect outcome(text) == ["R1#1 refused(no_items)"]
  expect not books_of(text).has_problems()
}

const suspended = "BEGIN; SCAN A 3.00; SUSPEND"

test "a resumed basket counts once, where it was paid for, even if that clock is behind" {
  expect outcome(
    journal("R1", suspended) + journal("R2", "RESUME R1#1; PAY card 3.00; END", hour: each(8, 10))
  ) == ["R2#1 sold 3.00 at R2"]
}

test "voids and repricing reach back to earlier registers" {
  expect outcome(
    journal(
      "R1",
      "BEGIN; SCAN A 3.00; SCAN A 3.00; OFFER X 1.00 A A; SUSPEND; RESUME R2#1;"
        + "OFFER X 0.00; PAY card 4.00; END",
    ) + journal("R2", "RESUME R1#1; VOID A 3.00; SCAN B 1.00; SUSPEND")
  ) == ["R1#6 sold 4.00 at R1"]
}

test "a basket that was paid for before it was suspended counts where it was paid for" {
  expect outcome(
    journal("R1", "BEGIN; SCAN A 3.00; PAY card 3.00; SUSPEND") + journal("R2", "RESUME R1#1; END")
  ) == ["R2#1 sold 3.00 at R1"]
}

test "a payment of 0.00 doesn't take a sale from the register that was paid" {
  expect outcome(
    journal("R1", "BEGIN; SCAN A 3.00; PAY card 3.00; SUSPEND")
      + journal("R2", "RESUME R1#1; PAY card 0.00; END")
  ) == ["R2#1 sold 3.00 at R1"]
  expect outcome(
    journal("R1", "BEGIN; SCAN A 0.00; PAY card 0.00; SUSPEND") + journal("R2", "RESUME R1#1; END")
  ) == ["R2#1 sold 0.00 at R2"]
}

test "a basket that's paid for at two registers counts at the first" {
  resumed = "RESUME R1#1; PAY card 3.00; END"
  expect outcome(
    journal("R1", "BEGIN; SCAN A 3.00; VOID B 1.00; SUSPEND")
      + journal("R2", resumed, hour: 11)
      + journal("R3", resumed, hour: 10)
  )
    == [
      "R3#1 sold 3.00 at R3",
      "R1#1 unexplained_money(3.00)",
      "R1#3 unmatched_void",
      "R2#1 already_sold(R3#1)",
    ]
}

test "overage is noted once, at the receipt of the transaction that's the sale" {
  paid = "RESUME R1#1; PAY card 2.99; RESTART"
  expect at_r1("BEGIN; SCAN A 3.00; SCAN B 0.99; COUPON M 1.00 B; SUSPEND; {paid}; {paid}") == [
    "R1#6 sold 2.99 at R1",
    "R1#1 unexplained_money(2.99)",
    "R1#6 recovered",
    "R1#6 {Issue.overage(Overage { kind: :coupon, code: "M", amount: 0.01 })}",
    "R1#9 already_sold(R1#6)",
  ]
}

test "a basket that nobody resumes, except in training, is no sale" {
  expect at_r1("{suspended}; TRAINING RESUME R1#1; TRAINING PAY cash 3.00; TRAINING END")
    == ["R1#1 never_resumed"]
}

test "only a real, suspended basket can be resumed" {
  resumed = journal("R2", "RESUME R1#1; SCAN B 1.00; PAY card 1.00; END")
  refused: List<Text> = ["R2#1 nothing_to_resume(R1#1)", "R2#1 unexplained_money(1.00)"]
  expect outcome(resumed) == refused
  expect outcome(journal("R1", "TRAINING BEGIN; TRAINING SUSPEND") + resumed) == refused
  expect outcome(journal("R1", card_sale) + resumed) == ["R1#1 sold 3.00 at R1"] + refused
}

test "a basket that was canceled, or never closed, can't be resumed" {
  resumed = journal("R2", "RESUME R1#1; PAY card 3.00; END")
  refused: List<Text> = ["R2#1 nothing_to_resume(R1#1)", "R2#1 unexplained_money(3.00)"]
  expect outcome(journal("R1", "BEGIN; SCAN A 3.00; CANCEL") + resumed)
    == ["R1#1 canceled"] + refused
  expect outcome(journal("R1", "BEGIN; SCAN A 3.00") + resumed) == ["R1#1 unfinished"] + refused
}

test "lines that are missing before a suspension spoil the sale" {
  expect at_r1("BEGIN; ?; SCAN A 3.00; SUSPEND; RESUME R1#1; PAY card 3.00; END")
    == ["R1#1 unexplained_money(3.00)", "R1#2 lines_missing(1)", "R1#5 incomplete"]
}

test "baskets that resume each other in a circle are reported" {
  expect at_r1("RESUME R1#4; PAY cash 1.00; SUSPEND; RESUME R1#1; SUSPEND")
    == ["R1#1 unexplained_money(1.00)", "R1#4 nothing_to_resume(R1#4)"]
}

test "a basket that a restart cuts off is a sale only if it was paid for exactly" {
  expect at_r1("BEGIN; SCAN A 3.00; RESTART; {card_sale}")
    == ["R1#4 sold 3.00 at R1", "R1#1 cut_off"]
  expect at_r1("BEGIN; SCAN A 3.00; PAY cash 5.00; CHANGE 2.00; RESTART")
    == ["R1#1 sold 3.00 at R1", "R1#1 recovered"]
  expect at_r1("BEGIN; SCAN A 3.00; PAY cash 1.00; RESTART")
    == ["R1#1 refused(unbalanced(3.00, 1.00))", "R1#1 unexplained_money(1.00)"]
}

test "a line that was lost in the restart rules out the sale" {
  expect at_r1("BEGIN; SCAN A 3.00; PAY card 3.00; ?; RESTART")
    == ["R1#1 incomplete", "R1#1 unexplained_money(3.00)", "R1#4 lines_missing(1)"]
}

test "a basket can be resumed after a restart" {
  expect at_r1("BEGIN; SCAN A 3.00; PAY card 3.00; RESTART; RESUME R1#1; END")
    == ["R1#5 sold 3.00 at R1"]
  expect at_r1("{suspended}; RESUME R1#1; SCAN B 1.00; RESTART; RESUME R1#1; PAY card 3.00; END")
    == ["R1#7 sold 3.00 at R1", "R1#4 cut_off"]
}

test "a basket that's paid for again after a restart counts where it was finished" {
  expect outcome(
    journal("R1", "{suspended}; RESUME R1#1; PAY card 3.00; RESTART")
      + journal("R2", "RESUME R1#1; PAY card 3.00; END", hour: 10)
  ) == ["R2#1 sold 3.00 at R2", "R1#1 unexplained_money(3.00)", "R1#4 already_sold(R2#1)"]
}

test "a basket that a restart cut off is no sale once its payment is handed back" {
  // The cashier goes back to the suspended transaction, and not to the one that took the payment.
  again = "{suspended}; RESUME R1#1; PAY card 3.00; RESTART; RESUME R1#1"
  expect at_r1("{again}; CANCEL card 3.00") == ["R1#4 cut_off", "R1#7 canceled"]
  expect at_r1("{again}; END; POSTVOID R1#7 card 3.00") == ["R1#4 cut_off", "R1#7 post_voided"]
  expect at_r1("{again}; CANCEL card 0.01")
    == ["R1#1 unexplained_money(2.99)", "R1#4 cut_off", "R1#7 canceled"]
  expect at_r1("{again}; CANCEL") == ["R1#4 sold 3.00 at R1", "R1#4 recovered", "R1#7 canceled"]
}

test "a paid basket that's cut off a second time is still a sale" {
  expect at_r1("BEGIN; SCAN A 3.00; PAY card 3.00; RESTART; RESUME R1#1; RESTART")
    == ["R1#5 sold 3.00 at R1", "R1#5 recovered"]
}

const paid_and_cut_off = "BEGIN; SCAN A 3.00; PAY card 3.00; RESTART"

test "earlier payments make a sale only if they settle the basket as it was cut off" {
  expect at_r1("BEGIN; SCAN A 3.00; PAY cash 5.00; SUSPEND; RESUME R1#1; CHANGE 2.00; RESTART")
    == ["R1#5 sold 3.00 at R1", "R1#5 recovered"]
  expect at_r1(
    "{paid_and_cut_off}; RESUME R1#1; {each("SCAN B 1.00", "VOID A 3.00", "COUPON C 4.00")}; RESTART"
  ) == ["R1#1 unexplained_money(3.00)", "R1#5 cut_off"]
  expect at_r1("{paid_and_cut_off}; RESUME R1#1; ?; RESTART")
    == ["R1#1 unexplained_money(3.00)", "R1#5 cut_off", "R1#6 lines_missing(1)"]
}

test "a free basket that took no payment isn't sold by a restart" {
  expect at_r1("BEGIN; SCAN A 0.00; RESTART; RESUME R1#1; RESTART") == ["R1#4 cut_off"]
}

test "earlier payments make no sale once they're handed back" {
  again = "{paid_and_cut_off}; RESUME R1#1; RESTART"
  expect at_r1("{again}; POSTVOID R1#{each(1, 5)} card 3.00") == ["R1#5 post_voided"]
  expect at_r1("{again}; RESUME R1#1; CANCEL card 3.00") == ["R1#5 cut_off", "R1#7 canceled"]
}

test "earlier payments make a sale only where the basket has no other" {
  again = "{paid_and_cut_off}; RESUME R1#1; RESTART; RESUME R1#1"
  expect at_r1("{again}; END") == ["R1#7 sold 3.00 at R1", "R1#5 cut_off"]
  expect at_r1("{again}; RESTART") == ["R1#5 sold 3.00 at R1", "R1#5 recovered", "R1#7 cut_off"]
}

test "an unmatched void in a basket that's cut off again is reported only if that's the sale" {
  again = "{paid_and_cut_off}; RESUME R1#1; VOID B 1.00"
  expect at_r1("{again}; RESTART")
    == ["R1#5 sold 3.00 at R1", "R1#5 recovered", "R1#6 unmatched_void"]
  expect at_r1("{again}; TAX 0.10; RESTART") == ["R1#1 unexplained_money(3.00)", "R1#5 cut_off"]
  expect at_r1("{again}; RESTART; RESUME R1#1; END") == ["R1#8 sold 3.00 at R1", "R1#5 cut_off"]
  expect at_r1("{again}; RESTART; RESUME R1#1; CANCEL card 3.00")
    == ["R1#5 cut_off", "R1#8 canceled"]
}

test "a part payment isn't carried over by resuming the suspension from before it" {
  expect at_r1("{suspended}; RESUME R1#1; PAY card 1.00; RESTART; RESUME R1#1; PAY card 2.00; END")
    == [
      "R1#1 unexplained_money(3.00)",
      "R1#4 refused(unbalanced(3.00, 1.00))",
      "R1#7 refused(unbalanced(3.00, 2.00))",
    ]
}

test "a finished sale stands if its basket is resumed again and refunded" {
  expect at_r1("{suspended}; RESUME R1#1; PAY card 3.00; END; RESUME R1#1; CANCEL card 3.00")
    == ["R1#4 sold 3.00 at R1", "R1#1 unexplained_money(-3.00)", "R1#7 canceled"]
}

test "a basket that's rung up afresh and paid for again after a restart is a second sale" {
  expect at_r1("{paid_and_cut_off}; {card_sale}")
    == ["R1#1 sold 3.00 at R1", "R1#5 sold 3.00 at R1", "R1#1 recovered"]
}

test "a RESUME or a POSTVOID may name a later transaction" {
  expect at_r1("RESUME R1#4; PAY card 3.00; END; {suspended}") == ["R1#1 sold 3.00 at R1"]
  expect at_r1("POSTVOID R1#2 card 3.00; {card_sale}") == ["R1#2 post_voided"]
}

test "an unreadable last line is reported, and marks no drawer" {
  books = books_of(journal("R1", "OPEN 10.00; DROP 1.0"))
  expect books.unreadable.size == 1
  expect books.drawers.map(drawer => drawer.is_in_doubt) == [false]
}

test "a restart between baskets changes nothing" {
  expect at_r1("{card_sale}; RESTART") == ["R1#1 sold 3.00 at R1"]
}

test "a basket that's canceled after payment is no sale, and has to be refunded" {
  paid = "BEGIN; SCAN A 3.00; PAY card 1.00; PAY cash 2.00"
  expect at_r1("{paid}; CANCEL card 1.00 cash 2.00") == ["R1#1 canceled"]
  expect at_r1("{paid}; CANCEL cash 2.00") == ["R1#1 canceled", "R1#1 unexplained_money(1.00)"]
}

test "a finished sale can be canceled at any register, but not in training" {
  sold = journal("R2", card_sale)
  expect outcome(sold + journal("R1", "POSTVOID R2#1 card 3.00")) == ["R2#1 post_voided"]
  expect outcome(sold + journal("R1", "TRAINING POSTVOID R2#1 card 3.00"))
    == ["R2#1 sold 3.00 at R2"]
}

test "a sale that's canceled with no refund is still no sale, and its money is reported" {
  expect at_r1("{card_sale}; POSTVOID R1#1") == ["R1#1 post_voided", "R1#1 unexplained_money(3.00)"]
}

test "canceling an earlier sale leaves the open basket alone" {
  expect at_r1("{card_sale}; BEGIN; SCAN B 1.00; POSTVOID R1#1 card 3.00; PAY card 1.00; END")
    == ["R1#5 sold 1.00 at R1", "R1#1 post_voided"]
}

test "a resumed sale can be canceled by either of its transactions" {
  expect at_r1("{suspended}; RESUME R1#1; PAY card 3.00; END; POSTVOID R1#{each(1, 4)} card 3.00")
    == ["R1#4 post_voided"]
}

test "canceling one of two payments for a basket leaves the other as the sale" {
  resumed = "RESUME R1#1; PAY card 3.00; END"
  expect at_r1("{suspended}; {resumed}; {resumed}; POSTVOID R1#4 card 3.00")
    == ["R1#7 sold 3.00 at R1", "R1#4 post_voided"]
}

test "a part payment that a restart cut off can be handed back" {
  expect at_r1("BEGIN; SCAN A 3.00; PAY cash 1.00; RESTART; POSTVOID R1#1 cash 1.00")
    == ["R1#1 post_voided"]
}

test "a second refund, and one for an unknown sale, are reported" {
  expect at_r1("{card_sale}; POSTVOID R1#1 card 3.00; POSTVOID R1#1 cash 3.00")
    == ["R1#1 post_voided", "R1#1 unexplained_money(-3.00)"]
  expect at_r1("POSTVOID R7#1 cash 3.00") == ["R1#1 nothing_to_post_void(R7#1, 3.00)"]
}

// All that's in the sales and the drawers, except for line numbers and times.
fn figures(text: Str) -> List<Text> {
  books = books_of(text)
  books.sales.map(
    sold => "{sold.register} {sold.items.map(each => (each.item, each.shares))} {sold.tax} {sold.tendered}"
  )
    + books.drawers.map(drawer => "{drawer.flow} {drawer.counted else -1} {drawer.is_in_doubt}")
    + books.findings.map(finding => "{finding.issue}")
}

test "any training line, anywhere in a day, leaves it as it would be without that line" {
  day: List<Text> = [
    "BEGIN", "OPEN 10.00", "SCAN A 3.00", "OFFER X 1.00 A", "COUPON C 0.50", "TAX 0.10",
    "PAY cash 2.00", "CHANGE 0.40", "END", "CLOSE 11.60",
  ]
  others: List<Text> = [
    "VOID A 3.00",
    "OFFER X 0.00",
    "VOIDCOUPON C",
    "SUSPEND",
    "RESUME R1#1",
    "CANCEL cash 2.00",
    "POSTVOID R1#1 cash 1.60",
    "RETURN R1#1 A 0.10 cash 1.60",
    "RETURN R7#1 A 0.10 cash 1.60",
    "RESTART",
    "DROP 1.00",
    "PAY in buttons",
    "",
  ]
  expected = figures(journal("R1", day.join(";")))
  expect expected.size == 2

  for event in day + others {
    for at in 0..=day.size {
      var events = copy day
      events.insert(at, "TRAINING {event}")
      expect figures(journal("R1", events.join(";"))) == expected
    }
  }
}
