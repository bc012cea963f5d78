import random
import ./helpers { books_of, journal }

// Describes each return as `net - overage + tax = total`, with any rounding, and then each finding.
fn outcome(text: Str) -> List<Text> {
  books = books_of(text)
  expect books.unreadable == []
  books.returns.map(each => "{each.line.id} from {each.sale} {each.description}: {sum_text(each)}")
    + books.remarks().map(remark => "{remark.severity}: {remark.place}: {remark.message}")
}

fn sum_text(made: Return) -> Text {
  rounding = if made.rounding == 0 { "" } else { " + {made.rounding} rounding" }
  "{made.net} - {made.overage} + {made.tax}{rounding} = {made.total}"
}

// R1 rings up the sales, and R2 takes the returns an hour later.
fn after(sales: Str, returns: Str) -> List<Text> {
  outcome(journal("R1", sales) + journal("R2", returns, hour: 10))
}

const soap_sale = "BEGIN; SCAN A 3.00 Soap; PAY card 3.00; END"

test "a unit comes back at its price after discounts, and a wrong refund is a problem" {
  sale = "BEGIN; SCAN A 3.00 Soap; SCAN B 1.00 Gum; OFFER X 1.00; TAX 0.20; PAY card 3.20; END"
  expect after(sale, "RETURN R1#1 A 0.15 card 2.00 gift 0.40")
    == ["R2#1 from R1#1 Soap: 2.25 - 0.00 + 0.15 = 2.40"]
  expect after(sale, "RETURN R1#1 A 0.15 card 3.15; RETURN R1#1 B 0.05") == [
    "R2#1 from R1#1 Soap: 2.25 - 0.00 + 0.15 = 2.40",
    "R2#2 from R1#1 Gum: 0.75 - 0.00 + 0.05 = 0.80",
    "problem: R2#1: 0.75 too much was handed back",
    "problem: R2#2: 0.80 too little was handed back",
  ]
}

test "the unit is one that fits the refund, or else the highest, and the earliest of a tie" {
  sale = "BEGIN; SCAN A 1.00 a; SCAN A 2.00 b; SCAN A 1.00 c; SCAN A 2.00 d; PAY card 6.00; END"
  expect after(sale, "RETURN R1#1 A 0.00 card 1.00; ".repeat(3) + "RETURN R1#1 A 0.00 card 2.00")
    == [
      "R2#1 from R1#1 a: 1.00 - 0.00 + 0.00 = 1.00",
      "R2#2 from R1#1 c: 1.00 - 0.00 + 0.00 = 1.00",
      "R2#3 from R1#1 b: 2.00 - 0.00 + 0.00 = 2.00",
      "R2#4 from R1#1 d: 2.00 - 0.00 + 0.00 = 2.00",
      "problem: R2#3: 1.00 too little was handed back",
    ]
}

test "of two units that are as near, the earlier is taken, but an exact one comes first" {
  sale = "BEGIN; SCAN A 1.04 a; SCAN A 1.00 b; SCAN A 5.00 c; TAX 0.50; PAY card 7.54; END"
  expect after(sale, "RETURN R1#1 A 0.10 card 1.12")
    == ["R2#1 from R1#1 a: 1.04 - 0.00 + 0.10 + -0.02 rounding = 1.12"]
  expect after(
    "BEGIN; SCAN A 1.01 a; SCAN A 1.00 b; PAY card 2.01; END",
    "RETURN R1#1 A 0.00 card 1.00",
  ) == ["R2#1 from R1#1 b: 1.00 - 0.00 + 0.00 = 1.00"]
}

test "the unit is chosen by the line's tax, before that's cut" {
  sale = "BEGIN; SCAN A 2.00 a; SCAN A 1.00 b; PAY card 3.00; END"
  expect after(sale, "RETURN R1#1 A 1.00 card 2.00") == [
    "R2#1 from R1#1 b: 1.00 - 0.00 + 0.00 = 1.00",
    "problem: R2#1: 1.00 too much was handed back",
  ]
}

test "tax and total are cut to what earlier returns were due, and not what they handed back" {
  sale = "BEGIN; SCAN A 3.00 a; SCAN A 3.00 b; SCAN B 0.50; COUPON M 1.00 B; TAX 0.30; PAY card 5.80; END"
  expect after(sale, "RETURN R1#1 A 0.20 card 9.20; RETURN R1#1 A 0.20 card 2.60") == [
    "R2#1 from R1#1 a: 3.00 - 0.00 + 0.20 = 3.20",
    "R2#2 from R1#1 b: 3.00 - 0.50 + 0.10 = 2.60",
    "note: R1#1: coupon M has 0.50 of overage",
    "problem: R2#1: 6.00 too much was handed back",
  ]
}

test "rounding never makes a sale give back more than it took" {
  expect after(soap_sale, "RETURN R1#1 A 0.00 card 3.01") == [
    "R2#1 from R1#1 Soap: 3.00 - 0.00 + 0.00 = 3.00",
    "problem: R2#1: 0.01 too much was handed back",
  ]
  expect after(soap_sale, "RETURN R1#1 A 0.00 card 2.99")
    == ["R2#1 from R1#1 Soap: 3.00 - 0.00 + 0.00 + -0.01 rounding = 2.99"]
}

test "a refund has no rounding if only a part of it would fit in the sale" {
  sale = "BEGIN; SCAN A 3.00 Soap; SCAN B 0.01; PAY card 3.01; END"
  expect after(sale, "RETURN R1#1 A 0.00 card 3.01")
    == ["R2#1 from R1#1 Soap: 3.00 - 0.00 + 0.00 + 0.01 rounding = 3.01"]
  expect after(sale, "RETURN R1#1 A 0.00 card 3.02") == [
    "R2#1 from R1#1 Soap: 3.00 - 0.00 + 0.00 = 3.00",
    "problem: R2#1: 0.02 too much was handed back",
  ]
}

test "an earlier return's rounding counts toward what's left of the sale" {
  sale = "BEGIN; SCAN A 1.00 a; SCAN B 1.00 b; PAY card 2.00; END"
  first = "R2#1 from R1#1 a: 1.00 - 0.00 + 0.00 + 0.02 rounding = 1.02"
  second = "R2#2 from R1#1 b: 1.00 - 0.02 + 0.00 = 0.98"
  expect after(sale, "RETURN R1#1 A 0.00 card 1.02; RETURN R1#1 B 0.00 card 0.98")
    == [first, second]
  expect after(sale, "RETURN R1#1 A 0.00 card 1.02; RETURN R1#1 B 0.00 card 1.00")
    == [first, second, "problem: R2#2: 0.02 too much was handed back"]
}

test "rounding is measured from what's due after overage, even if nothing was handed back" {
  sale = "BEGIN; SCAN A 3.00 a; SCAN B 0.50; SCAN C 0.02 c; COUPON M 1.00 B; PAY card 2.52; END"
  expect after(sale, "RETURN R1#1 A 0.00 card 2.50; RETURN R1#1 C 0.00") == [
    "R2#1 from R1#1 a: 3.00 - 0.48 + 0.00 + -0.02 rounding = 2.50",
    "R2#2 from R1#1 c: 0.02 - 0.00 + 0.00 + -0.02 rounding = 0.00",
    "note: R1#1: coupon M has 0.50 of overage",
  ]
}

test "returns are taken by time, then register, then number, even before the sale by the clocks" {
  refund = "RETURN R1#1 A 0.00 card 1.00"
  text = journal("R1", "BEGIN; {"SCAN A 1.00; ".repeat(4)}PAY card 4.00; END", hour: 12)
    + "2027-01-08T10:00:00 R2 8 {refund}\n2027-01-08T09:00:00 R3 1 {refund}\n"
    + "2027-01-08T09:00:00 R2 10 {refund}\n2027-01-08T09:00:00 R2 9 {refund}\n"
    + "2027-01-08T08:00:00 R4 1 {refund}\n"
  expect books_of(text).returns.map(each => "{each.line.id}") == ["R4#1", "R2#9", "R2#10", "R3#1"]
}

test "a unit comes back once, whichever of its sale's transactions is named" {
  sale = "BEGIN; SCAN A 3.00 Soap; SUSPEND; RESUME R1#1; RESTART; RESUME R1#4; PAY card 3.00; END"
  first = each("R1#1", "R1#4", "R1#6")
  second = each("R1#1", "R1#4", "R1#6")
  expect after(sale, "RETURN {first} A 0.00 card 3.00; RETURN {second} A 0.00 card 3.00") == [
    "R2#1 from R1#6 Soap: 3.00 - 0.00 + 0.00 = 3.00",
    "problem: R2#2: no return: sale R1#6 has no A left",
    "problem: R2#2: 3.00 too much was handed back",
  ]
}

test "a transaction that the receipt doesn't lead back to is no sale, even in the same basket" {
  sale = "BEGIN; SCAN A 3.00; SUSPEND; RESUME R1#1; CANCEL; RESUME R1#1; PAY card 3.00; END"
  expect after(sale, "RETURN R1#4 A 0.00; RETURN R1#7 A 0.00") == [
    "note: R1#4: no sale: the basket was canceled",
    "problem: R2#1: no return: R1#4 is no sale",
    "problem: R2#2: no return: R1#7 is no sale",
  ]
}

test "a return is refused if its sale is canceled, even later" {
  expect after(soap_sale, "RETURN R1#1 A 0.00 card 3.00; POSTVOID R1#1 card 3.00") == [
    "note: R1#1: no sale: it was canceled afterward",
    "problem: R2#1: no return: R1#1 is no sale",
    "problem: R2#1: 3.00 too much was handed back",
  ]
}

test "a refused return uses up nothing of the sale" {
  expect after(soap_sale, "RETURN R1#1 B 0.00 cash 3.00; RETURN R1#1 A 0.00 card 3.00") == [
    "R2#2 from R1#1 Soap: 3.00 - 0.00 + 0.00 = 3.00",
    "problem: R2#1: no return: sale R1#1 has no B left",
    "problem: R2#1: 3.00 too much was handed back",
    "problem: R2#1: the drawer is used with no OPEN before it, so its float is unknown",
  ]
}

test "a return inside a cut-off basket changes neither its sale nor the receipt's time" {
  books = books_of(
    journal("R1", "BEGIN; SCAN A 3.00; PAY card 3.00; RETURN R1#1 A 0.00 card 3.00; RESTART")
  )
  expect books.sales.map(sold => (sold.receipt.time, sold.total)) == [("2027-01-08T09:00:02", 3.00)]
  expect books.returns.size == 1 and not books.has_problems()
}

const older: List<Text> = [
  "R2#1 from R1#2 : 2.80 - 0.00 + 0.20 = 3.00",
  "note: R2#1: return not checked: R1#2 is older than these journals",
]

const old_return = "RETURN R1#2 A 0.20 card 3.00"

test "a sale is older than the journals if its register has no line as early, training aside" {
  expect after(each("?", "?; ?; NOSALE", "TRAINING BEGIN; TRAINING BEGIN; NOSALE"), old_return)
    == older
  expect after(each("NOSALE", "?; NOSALE"), old_return)
    == ["problem: R2#1: no return: R1#2 is no sale", "problem: R2#1: 3.00 too much was handed back"]
}

test "a missing line doesn't show how far back a journal goes, but lines that differ do" {
  expect after("TRAINING BEGIN; ?; NOSALE", old_return)
    == [older[0], "problem: R1#2: 1 line is missing or unreadable here", older[1]]
  expect outcome(
    journal("R1", "?; BEGIN") + journal("R1", "?; NOSALE") + journal("R2", "RETURN R1#2 A 0.00")
  )
    == [
      "problem: R1#2: different lines have this number, so none of them was used",
      "problem: R2#1: no return: R1#2 is no sale",
    ]
}

test "an unchecked return's total is all that was handed back, however often it's repeated" {
  most = "RETURN R1#2 A 0.50 card 9999999.99 gift 9999999.99"
  books =
    books_of(journal("R2", "{most}; {most}; RETURN R1#2 A 0.50 card 0.30; RETURN R1#2 A 0.50"))
  expect books.returns.map(made => sum_text(made)) == [
    "19999999.48 - 0.00 + 0.50 = 19999999.98",
    "19999999.48 - 0.00 + 0.50 = 19999999.98",
    "0.00 - 0.00 + 0.30 = 0.30",
    "0.00 - 0.00 + 0.00 = 0.00",
  ]
  expect not books.returns.any(made => made.is_checked()) and not books.has_problems()
}

// A plain version of what's due, from the rules in README.md and NOTES.md. It counts in cents, and
// looks again at all the earlier returns for each line.
data Asked { second: Int, register: Int, receipt: Text, code: Text, tax: Int, refunded: Int }
data Due { receipt: Text, unit: Int, net: Int, overage: Int, tax: Int, rounding: Int, total: Int }

fn plain_due(sold: Sale, asked: Asked, earlier: [Due]) -> Due? {
  own = earlier.filter(due => due.receipt == asked.receipt)
  var left = List<(Int, Int)>()
  for unit, priced in sold.items {
    if priced.item.code == asked.code and own.all(due => due.unit != unit) {
      left.push((unit, priced.net.units))
    }
  }

  near = left.filter(((_, cents)) => (cents + asked.tax - asked.refunded).abs() <= 2)
  (unit, net) = if near.is_empty() {
    try left.sorted_by(((at, cents)) => (-cents, at)).first()
  } else {
    near.sorted_by(((at, cents)) => ((cents + asked.tax - asked.refunded).abs(), at))[0]
  }

  tax = min(asked.tax, sold.tax.units - own.sum(due => due.tax))
  overage = max(0, own.sum(due => due.total) + net + tax - sold.total.units)
  off = asked.refunded - (net - overage + tax)
  is_past_sale = own.sum(due => due.total) + asked.refunded > sold.total.units
  rounding = if -2 <= off <= 2 and not is_past_sale { off } else { 0 }
  total = net - overage + tax + rounding
  Due { receipt: asked.receipt, unit, net, overage, tax, rounding, total }
}

// Small amounts make ties, exact fits and near misses common. The coupon on C may leave overage.
fn small_sale(edit rng: random.Rng) -> Text {
  var events = "BEGIN; SCAN C 0.00; SCAN A 0.03", total = 3
  for _ in 0..rng.below(6) {
    price = rng.below(7)
    events.add("; SCAN {["A", "B"][rng.below(2)]} 0.0{price}")
    total += price
  }

  (offer, coupon, tax) = (rng.below(2), rng.below(3), rng.below(4))
  paid = Usd.units(total - offer - coupon + tax)
  "{events}; OFFER X 0.0{offer} A; COUPON M 0.0{coupon} C; TAX 0.0{tax}; PAY card {paid}; END"
}

test "what's due agrees with a plain version" (seed: u64) {
  var rng = random.new(seed), asked = List<Asked>(), numbers = [0, 0]
  var text = journal("S0", small_sale(edit rng)) + journal("S1", small_sale(edit rng))
  for _ in 0..12 {
    next = Asked {
      second: rng.below(3),
      register: rng.below(2),
      receipt: "S{rng.below(2)}#1",
      code: ["A", "B"][rng.below(2)],
      tax: rng.below(3),
      refunded: rng.below(10),
    }

    numbers[next.register] += 1
    text.add("2027-01-08T09:00:0{next.second} R{next.register} {numbers[next.register]} ")
    text.add("RETURN {next.receipt} {next.code} 0.0{next.tax} card 0.0{next.refunded}\n")
    asked.push(next)
  }

  books = books_of(text)
  var expected = List<Due>()
  for next in asked.sorted_by(each => (each.second, each.register)) {
    sold = books.sales.first_where(each => "{each.receipt.id}" == next.receipt) else panic("sold")
    if plain_due(sold, next, expected) is some(due) { expected.push(due) }
  }

  expect expected == books.returns.map(made => Due {
    receipt: "{made.sale}",
    unit: made.unit else panic("it's checked"),
    net: made.net.units,
    overage: made.overage.units,
    tax: made.tax.units,
    rounding: made.rounding.units,
    total: made.total.units,
  })
}

// This register rounds each share of an offer to the nearest cent, so they needn't add up to it.
test "an honest refund is a problem only once its sale has run out" (seed: u64) {
  var rng = random.new(seed), sale = "OPEN 500.00; BEGIN", prices = List<Int>()
  for at in 0..2 + rng.below(3) {
    prices.push(100 + rng.below(900))
    sale.add("; SCAN I{at} {Usd.units(prices[at])}")
  }

  (offer, full) = (rng.below(200), prices.sum())
  sale.add("; OFFER X {Usd.units(offer)}; PAY card {Usd.units(full - offer)}; END")

  var refunded = 0
  for at, price in prices {
    refund = price - (2 * offer * price + full) / (2 * full)
    sale.add("; RETURN R1#2 I{at} 0.00 cash {Usd.units(refund)}")
    refunded += refund

    books = books_of(journal("R1", sale))
    expect books.has_problems() == (refunded > full - offer)
    expect books.returns_total().units <= full - offer
    expect books.has_problems() or books.returns_total().units == refunded
    expect books.drawers.map(drawer => drawer.expected().units) == [50_000 - refunded]
  }
}
