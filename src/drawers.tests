import ./helpers { books_of, journal }

fn expected_in(text: Str) -> List<Text> {
  books_of(text).drawers.map(drawer => "{drawer.id} {drawer.expected()}")
}

test "a drawer holds its float, plus the cash that went in, less the cash that came out" {
  expect expected_in(
    journal(
      "R1",
      "OPEN 100.00; BEGIN; SCAN A 9.00; PAY card 2.00; PAY cash 10.00;"
        + "CHANGE 3.00; END; PAIDIN 0.40; PAIDOUT 0.05 stamps; NOSALE; DROP 50.00",
    )
  ) == ["R1#1 57.35"]
}

test "cash stays in the drawer that took it, and a refund leaves the one that gave it" {
  expect expected_in(
    journal("R1", "OPEN 10.00; BEGIN; SCAN A 3.00; PAY cash 1.00; SUSPEND")
      + journal("R2", "OPEN 10.00; RESUME R1#2; PAY cash 2.00; END")
      + journal("R3", "OPEN 10.00; POSTVOID R2#2 cash 3.00")
  ) == ["R1#1 11.00", "R2#1 12.00", "R3#1 7.00"]
}

test "a return's cash is among its own drawer's refunds, even if it's refused" {
  named = each("R1#2 A", "R1#2 B", "R1#9 A")
  books = books_of(
    journal("R1", "OPEN 10.00; BEGIN; SCAN A 3.00; PAY cash 3.00; END")
      + journal("R2", "OPEN 10.00; RETURN {named} 0.00 cash 1.00 card 1.50 cash 0.50")
  )
  expect books.drawers.map(drawer => drawer.flow)
    == [CashFlow { float: 10.00, payments: 3.00 }, CashFlow { float: 10.00, refunds: 1.50 }]
}

test "a return needs a drawer only if it hands back cash" {
  expect expected_in(journal("R1", "RETURN R2#1 A 0.00 card 3.00 cash 0.00")) == []
  expect expected_in(journal("R1", "RETURN R2#1 A 0.00 cash 3.00")) == ["R1#1 -3.00"]
}

test "cash that belongs to no sale is still in the drawer until it's handed back" {
  paid = "OPEN 10.00; BEGIN; SCAN A 3.00; PAY cash 1.00; PAY card 1.00"
  expect expected_in(journal("R1", "{paid}; RESTART")) == ["R1#1 11.00"]
  expect expected_in(journal("R1", "{paid}; CANCEL cash 1.00 card 1.00")) == ["R1#1 10.00"]
}

test "training moves no cash, and opens and closes no drawer" {
  expect expected_in(
    journal(
      "R1",
      "OPEN 10.00; TRAINING PAY cash 3.00; TRAINING CLOSE; TRAINING OPEN 5.00; DROP 1.00",
    )
  ) == ["R1#1 9.00"]
}

test "each shift has its own drawer, which may be counted" {
  books =
    books_of(journal("R1", "OPEN 10.00; CLOSE 9.75; OPEN 20.00; CLOSE; OPEN 30.00; OPEN 40.00"))
  expect books.drawers.map(drawer => drawer.expected()) == [10.00, 20.00, 30.00, 40.00]
  expect books.drawers.map(drawer => drawer.closed is not none) == [true, true, false, false]
  expect books.drawers.filter_map(drawer => drawer.over()) == [-0.25]
  expect books.findings == []
}

test "cash that's taken with no drawer open is reported, and doesn't go into a closed one" {
  books = books_of(
    journal("R1", "OPEN 10.00; CLOSE; BEGIN; SCAN A 3.00; PAY card 1.00; PAY cash 2.00; END")
  )
  expect books.drawers.map(drawer => (drawer.expected(), drawer.is_in_doubt))
    == [(10.00, false), (2.00, true)]
  expect books.findings.map(finding => "{finding.line} {finding.issue}") == ["R1#6 drawer_not_open"]
}

test "a line that moves no cash needs no drawer" {
  books = books_of(
    journal("R1", "BEGIN; SCAN A 3.00; PAY card 3.00; CHANGE 0.00; CANCEL card 3.00; NOSALE")
  )
  expect books.drawers.is_empty() and not books.has_problems()
}

test "cash of 0.00 needs no drawer" {
  events = each(
    "BEGIN; SCAN A 3.00; PAY card 3.00; PAY cash 0.00; END",
    "BEGIN; SCAN A 3.00; PAY card 3.00; CANCEL card 3.00 cash 0.00",
    "BEGIN; SCAN A 3.00; PAY card 3.00; END; POSTVOID R1#3 card 3.00 cash 0.00",
    "PAIDIN 0.00; PAIDOUT 0.00; DROP 0.00",
  )
  books = books_of(journal("R1", "OPEN 10.00; CLOSE; {events}"))
  expect books.drawers.size == 1 and not books.has_problems()
}

test "missing lines cast doubt on just their own drawer" {
  books = books_of(journal("R1", "OPEN 10.00; ?; CLOSE; OPEN 10.00"))
  expect books.drawers.map(drawer => drawer.is_in_doubt) == [true, false]
}

test "each shift's drawer has the cash of that shift, each kind under its own heading" {
  books = books_of(
    journal(
      "R1",
      "OPEN 10.00; BEGIN; SCAN A 9.00; PAY cash 1.00; CLOSE; OPEN 20.00; PAY cash 15.00; CHANGE 7.00;"
        + "END; PAIDIN 0.40; PAIDOUT 0.05; DROP 2.00; OPEN 30.00; POSTVOID R1#2 cash 6.00 card 3.00",
    )
  )
  expect books.drawers.map(drawer => drawer.flow) == [
    CashFlow { float: 10.00, payments: 1.00 },
    CashFlow {
      float: 20.00,
      payments: 15.00,
      change: 7.00,
      paid_in: 0.40,
      paid_out: 0.05,
      dropped: 2.00,
    },
    CashFlow { float: 30.00, refunds: 6.00 },
  ]
}
