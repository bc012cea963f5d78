import ./helpers { books_of, journal }

// Describes each sale, and then each finding.
fn outcome(text: Str) -> List<Text> {
  books = books_of(text)
  expect books.unreadable == []
  books.sales.map(sold => "{sold.receipt.id} sold {sold.total} at {sold.register}")
    + books.findings.map(finding => "{finding.line} {finding.issue}")
}

fn at_r1(events: Str) -> List<Text> { outcome(journal("R1", events)) }

const card_sale = "BEGIN; SCAN A 3.00; PAY card 3.00; END"

test "a sale follows its voids, offers and coupons" {
  expect at_r1(
    "BEGIN; SCAN A 3.00; SCAN A 3.00; OFFER X 1.00 A A; SCAN A 3.00; OFFER X 3.00 A A A;"
      + "VOID A 3.00; OFFER X 1.00 A A; COUPON C 0.50 A; TAX 0.36; PAY cash 5.00; CHANGE 0.14; END"
  ) == ["R1#1 sold 4.86 at R1"]
}

test "sales are in order of time" {
  expect outcome(journal("R1", card_sale, hour: 10) + journal("R2", card_sale))
    == ["R2#1 sold 3.00 at R2", "R1#1 sold 3.00 at R1"]
}

test "training counts for nothing" {
  expect at_r1("TRAINING BEGIN; TRAINING SCAN A 3.00; TRAINING PAY cash 3.00; TRAINING END") == []
}

test "a basket that doesn't balance is left out, and its money is reported" {
  expect at_r1("BEGIN; SCAN A 3.00; PAY cash 5.00; CHANGE 2.01; END")
    == ["R1#1 refused(unbalanced(3.00, 2.99))", "R1#1 unexplained_money(2.99)"]
}

test "a void that matches nothing cancels nothing" {
  expect at_r1("BEGIN; VOID A 3.00; SCAN A 3.00; PAY card 3.00; END")
    == ["R1#1 sold 3.00 at R1", "R1#2 unmatched_void"]
}

test "a basket with missing lines is left out, even if the rest balances" {
  expect at_r1("BEGIN; SCAN A 3.00; ?; PAY card 3.00; END; {card_sale}") == [
    "R1#6 sold 3.00 at R1",
    "R1#1 incomplete",
    "R1#1 unexplained_money(3.00)",
    "R1#3 lines_missing(1)",
  ]
  expect at_r1("?; SCAN A 3.00; PAY card 3.00; END")
    == ["R1#2 incomplete", "R1#2 unexplained_money(3.00)"]
}

test "a basket that's never closed doesn't leak into the next" {
  expect at_r1("BEGIN; SCAN B 1.00; {card_sale}; BEGIN; SCAN B 1.00; PAY card 1.00") == [
    "R1#3 sold 3.00 at R1",
    "R1#1 unfinished",
    "R1#7 unfinished",
    "R1#7 unexplained_money(1.00)",
  ]
}

test "a basket whose items were all voided is no sale, and no problem" {
  text = journal("R1", "BEGIN; SCAN A 3.00; VOID A 3.00; END")
  expect outcome(text) == ["R1#1 refused(no_items)"]
  expect not books_of(text).has_problems()
}
