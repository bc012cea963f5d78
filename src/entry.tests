fn whole(line: Str) -> Entry { parse(line, has_ending: true) }

fn event_of(text: Str) -> Event { whole("2027-01-08T09:30:00 R1 17 {text}").event }

test "a line has a time, a register, a number and an event" {
  entry = whole("2027-01-08T09:30:00  R1\t017 BEGIN ")
  expect entry.time == "2027-01-08T09:30:00"
  expect "{entry.id}" == "R1#17"
  expect entry.event == :begin
}

test "the events of a plain sale" {
  expect event_of("SCAN 1001 4.99 Cough  drops")
    == :ring(:scan(Item { code: "1001", price: 4.99, description: "Cough drops" }))
  expect event_of("SCAN 1001 4.99")
    == :ring(:scan(Item { code: "1001", price: 4.99, description: "" }))
  expect event_of("VOID 1001 4.99") == :ring(:void("1001", 4.99))
  expect event_of("TAX 0.40") == :ring(:tax(0.40))
  expect event_of("PAY cash 10.00") == :pay(Payment { tender: :cash, amount: 10.00 })
  expect event_of("CHANGE 4.61") == :give_change(4.61)
  expect event_of("END") == :end
}

test "offers and coupons" {
  expect event_of("OFFER 2FOR5 1.98 A A") == :ring(:discount(Discount {
    kind: :offer,
    code: "2FOR5",
    amount: 1.98,
    earned_by: ["A", "A"],
  }))

  expect event_of("COUPON C7 5.00")
    == :ring(:discount(Discount { kind: :coupon, code: "C7", amount: 5.00, earned_by: [] }))
  expect event_of("VOIDCOUPON C7") == :ring(:void_coupon("C7"))
}

test "suspending and resuming" {
  expect event_of("SUSPEND") == :suspend
  expect event_of("RESUME R2#05") == :resume(LineId { register: "R2", number: 5 })
  expect event_of(each("RESUME R2", "RESUME R2#", "RESUME #5")) fails :bad_reference
}

test "a cancellation lists what was handed back" {
  refunds: List<Payment> = [
    Payment { tender: :cash, amount: 1.00 },
    Payment { tender: :card, amount: 2.00 },
  ]
  expect event_of("CANCEL") == :cancel([])
  expect event_of("CANCEL cash 1.00 card 2.00") == :cancel(refunds)
  expect event_of("POSTVOID R2#5 cash 1.00 card 2.00")
    == :post_void(LineId { register: "R2", number: 5 }, refunds)
  expect event_of("CANCEL cash 1.00 card") fails :bad_event
}

test "a return names a transaction, an item and its tax, and lists what was handed back" {
  slip = ReturnSlip {
    transaction: LineId { register: "R2", number: 5 },
    code: "A",
    tax: 0.20,
    refunds: [Payment { tender: :cash, amount: 1.00 }, Payment { tender: :card, amount: 2.00 }],
  }

  expect event_of("RETURN R2#5 A 0.20 cash 1.00 card 2.00") == :take_back(Box.of(slip))
  expect event_of("RETURN R2#5 A 0.20") == :take_back(Box.of(ReturnSlip { ..slip, refunds: [] }))
  expect event_of(each("RETURN R2#5 A", "RETURN R2#5 A 0.20 cash")) fails :bad_event
  expect event_of("RETURN R2 A 0.20") fails :bad_reference
  expect event_of("RETURN R2#5 caf\u{e9} 0.20") fails :bad_code
  expect event_of("RETURN R2#5 A cash 1.00") fails :bad_amount
}

test "nothing is kept of a training line" {
  expect event_of("TRAINING PAY cash 10.00") == :training
}

test "a bad line says what's wrong with it" {
  expect whole("2027-01-08T09:30:00 R1 17") fails :too_short
  expect whole("2027-02-30T09:30:00 R1 17 END") fails :bad_time
  expect whole("2027-01-08T09:30 R1 17 END") fails :bad_time
  expect whole("2027-01-08T09:30:00 R#1 17 END") fails :bad_register
  expect whole("2027-01-08T09:30:00 R1 -17 END") fails :bad_number
  expect whole("2027-01-08T09:30:00 R1 9223372036854775808 END") fails :bad_number
  expect event_of(each("EN", "END 4.99", "SCAN 1001")) fails :bad_event
  expect event_of("SCAN caf\u{e9} 4.99") fails :bad_code
  expect event_of("PAY cash 10.0") fails :bad_amount
  expect event_of("PAY CASH 10.00") fails :bad_tender
}

fn unended(text: Str) -> Event {
  parse("2027-01-08T09:30:00 R1 17 {text}", has_ending: false).event
}

test "a line with no ending can't be read if it could be the start of a different one" {
  texts: List<Text> = [
    "SCAN A 1.00",
    "SCAN A 1.00 Soap ",
    "OFFER X 1.00",
    "COUPON C 1.00 A",
    "VOIDCOUPON C",
    "RESUME R1#1",
    "CANCEL",
    "CANCEL cash 1.00",
    "POSTVOID R1#1",
    "RETURN R1#1 A 0.00 cash 1.00",
    "CLOSE",
  ]
  for text in texts { expect unended(text) fails :no_ending }
}

test "any other line is read the same without its ending" {
  texts: List<Text> = [
    "BEGIN",
    "VOID A 1.00",
    "TAX 1.00",
    "PAY cash 1.00",
    "CHANGE 1.00",
    "END",
    "SUSPEND",
    "RESTART",
    "OPEN 1.00",
    "PAIDIN 1.00",
    "PAIDOUT 1.00 sta",
    "DROP 1.00",
    "NOSALE",
    "CLOSE 1.00",
    "TRAINING SCAN A 1.00",
  ]
  for text in texts { expect unended(text) == event_of(text) }

  expect unended("SCAN A 1.0") fails :bad_amount
  expect unended("CANCEL cash") fails :bad_event
}
