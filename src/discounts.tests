import random

fn off(amount: Amount, earned_by: List<Text>) -> Discount {
  Discount { kind: :offer, code: "DEAL", amount, earned_by }
}

// What's left to pay on each item, and then each overage as a negative amount.
fn nets(items: List<(Str, Amount)>, discounts: List<Discount>, tax: Amount = 0) -> List<Usd> {
  scanned = items.map(((code, price)) => Item { code, price, description: "" })
  pricing = price_items(scanned, discounts, tax)
  pricing.items.map(priced => priced.net) + pricing.overage.map(each => -Usd(each.amount))
}

test "a discount is spread by price over just the items that earned it" {
  expect nets([("A", 6.00), ("B", 9.00), ("C", 2.00)], [off(2.00, ["A", "C"])])
    == [4.50, 9.00, 1.50]
}

test "odd cents go to the largest remainders, and then to the earlier items" {
  expect nets([("A", 1.00), ("B", 1.00), ("C", 1.00)], [off(1.00, [])]) == [0.66, 0.67, 0.67]
  expect nets([("A", 1.00), ("B", 2.00)], [off(0.01, [])]) == [1.00, 1.99]
}

test "a third unit gets nothing from an offer on two" {
  expect nets([("A", 3.00), ("A", 3.00), ("A", 3.00)], [off(1.00, ["A", "A"])])
    == [2.50, 2.50, 3.00]
}

test "two coupons for two units go on one each" {
  expect nets([("A", 3.00), ("A", 3.00)], [off(2.00, ["A"]), off(2.00, ["A"])]) == [1.00, 1.00]
}

test "small coupons don't crowd out a large one that's rung up after them" {
  expect nets([("A", 3.00), ("A", 3.00)], [off(1.00, ["A"]), off(1.00, ["A"]), off(3.00, ["A"])])
    == [0.00, 1.00]
  expect nets([("A", 5.00), ("A", 2.00)], [off(2.00, ["A"]), off(5.00, ["A"])]) == [0.00, 0.00]
}

test "a coupon doesn't spill onto a second unit, even if that would fit them all" {
  amounts: List<Amount> = [3.00, 3.00, 2.00, 2.00, 2.00]
  coupons = amounts.map(amount => off(amount, ["A"]))
  expect nets([("A", 6.00), ("A", 6.00)], coupons) == [0.00, 1.00, -1.00]
}

test "a free item stays free beside wider discounts" {
  discounts: List<Discount> = [off(1.00, []), off(1.00, ["A", "B"]), off(2.00, ["A"])]
  expect nets([("A", 2.00), ("B", 5.00), ("C", 4.00)], discounts) == [0.00, 3.50, 3.50]
}

test "a discount falls on those of its items that are left, and lapses if none is" {
  expect nets([("A", 3.00), ("C", 3.00)], [off(1.00, ["A", "B"])]) == [2.00, 3.00]
  expect nets([("C", 3.00)], [off(1.00, ["A", "B"])]) == [3.00]
  expect nets([], [off(1.00, [])]) == []
}

test "what a discount is worth beyond its units is overage, and comes off no other item" {
  expect nets([("A", 1.50), (each("A", "B"), 1.00)], [off(1.51, ["A"])]) == [0.00, 1.00, -0.01]
  expect nets([("A", 0.00), ("B", 9.00)], [off(0.01, ["A"])]) == [0.00, 9.00, -0.01]
  expect nets([("A", 0.00)], [off(0.00, ["A"])]) == [0.00]
}

test "discounts can't be worth more than the items and the tax" {
  expect nets([("A", 0.00)], [off(0.01, ["A"])]) fails TooLarge { code: "DEAL" }
  expect nets([("A", 1.00)], [off(1.08, [])], tax: 0.08) == [0.00, -0.08]
  expect nets([("A", 1.00)], [off(1.09, [])], tax: 0.08) fails TooLarge { code: "DEAL" }
}

test "if neither order fits, the usual one is kept, but a refusal names the largest misfit" {
  discounts: List<Discount> = [off(1.50, ["A"]), Discount { ..off(3.00, ["B"]), code: "BIG" }]
  expect nets([("A", 1.00), ("B", 1.00), ("C", 2.50)], discounts)
    == [0.00, 0.00, 2.50, -0.50, -2.00]
  expect nets([("A", 1.00), ("B", 1.00), ("C", 2.49)], discounts) fails TooLarge { code: "BIG" }
}

test "a discount makes just enough room for a later one that shares an item" {
  items: List<(Str, Amount)> = [("A", 5.00), ("B", 5.00), ("C", 1.00)]
  expect nets(items, [off(5.00, ["A", "B"]), off(4.00, ["B", "C"])]) == [2.00, 0.00, 0.00]
  expect nets(items, [off(5.00, ["A", "B"]), off(6.00, ["B", "C"])]) == [0.00, 0.00, 0.00]
  too_much: List<Discount> = [off(5.01, ["A", "B"]), off(6.00, ["B", "C"])]
  expect nets(items, too_much) fails TooLarge { .. }
  expect nets(items, too_much, tax: 0.01) == [0.00, 0.00, 0.00, -0.01]
}

test "room is made through a chain of discounts, and no more is moved than helps" {
  expect nets(
    [("A", 4.00), ("B", 4.00), ("C", 4.00), ("D", 1.00)],
    [off(6.00, ["A", "B"]), off(1.00, ["B", "C"]), off(4.50, ["C", "D"])],
  ) == [1.00, 0.50, 0.00, 0.00]
  expect nets(
    [("A", 4.00), ("B", 4.00), ("C", 4.00), ("D", 1.00)],
    [off(6.00, ["A", "B"]), off(5.00, ["B", "C"]), off(1.25, ["C", "D"])],
  ) == [0.75, 0.00, 0.00, 0.00]
}

test "no room is made on a unit that didn't earn the discount" {
  expect nets(
    [("A", 2.00), ("A", 2.00), ("B", 5.00), ("C", 1.00)],
    [off(3.00, ["A", "B"]), off(5.01, ["B", "C"])],
  ) == [0.00, 2.00, 0.00, 0.00, -0.01]
}

test "the largest amounts are spread exactly" {
  expect nets([("A", 9_999_999.99), ("B", 9_999_999.99)], [off(9_999_999.99, [])])
    == [4_999_999.99, 5_000_000.00]
}

fn cents(count: Int) -> Amount { Usd.units(count) }

// Each discount is made up of parts that its items could really bear, so they all fit. Every item
// has a code of its own, so there's no doubt about which units earned what.
test "discounts that can all be fitted on their items leave no overage" (seed: u64) {
  var rng = random.new(seed), discounts = List<Discount>()
  prices = List.filled_by(1 + rng.below(6), _ => Int(rng.below(500)))
  var left = copy prices
  for number in 0..rng.below(7) {
    var amount = 0, earned_by = List<Text>()
    for at in 0..prices.size {
      if rng.below(5) < 3 { continue }
      part = if rng.below(3) == 0 { left[at] } else { rng.below(left[at] + 1) }
      left[at] -= part
      amount += part
      earned_by.push("I{at}")
    }

    discounts.push(Discount { kind: :offer, code: "D{number}", amount: cents(amount), earned_by })
  }

  rng.shuffle(edit discounts)
  items = List.filled_by(prices.size, at => Item {
    code: "I{at}",
    price: cents(prices[at]),
    description: "",
  })

  Pricing { items: priced, overage } = price_items(items, discounts, 0)
  expect overage == []
  expect priced.sum(each => each.net.units) == left.sum()
  expect priced.all(each => Set.of(each.shares.map(share => share.code)).size == each.shares.size)
}

test "coupons that could each have a unit to itself leave no overage, in any order" (seed: u64) {
  var rng = random.new(seed)
  items = List.filled_by(rng.below(8), _ => Item {
    code: "I{rng.below(2)}",
    price: cents(rng.below(500)),
    description: "",
  })

  var coupons = items.map(item => Discount {
    kind: :coupon,
    code: "C",
    amount: cents(rng.below(item.price.units + 1)),
    earned_by: [item.code],
  })

  rng.shuffle(edit coupons)

  // None is split between two units, either.
  shares = price_items(items, coupons, 0).items
    .flat_map(priced => priced.shares.map(share => share.amount))
  expect shares.sorted()
    == coupons.map(each => Usd(each.amount)).filter(amount => amount > 0).sorted()
}

// Every item has a code of its own again. Later discounts may move this one's shares, but must
// never leave something to pay on an item that its overage could have come off.
test "a discount has overage only if its items end up at 0.00" (seed: u64) {
  var rng = random.new(seed)
  items = List.filled_by(1 + rng.below(6), at => Item {
    code: "I{at}",
    price: cents(rng.below(4) * rng.below(200)),
    description: "",
  })

  discounts = List.filled_by(rng.below(7), number => Discount {
    kind: :offer,
    code: "D{number}",
    amount: cents(rng.below(500)),
    earned_by: items.map(item => item.code).filter(_ => rng.below(5) < 2),
  })

  pricing = price_items(items, discounts, tax: 30.00)
  for discount in discounts {
    if not pricing.overage.any(each => each.code == discount.code) { continue }
    expect pricing.items.all(
      priced => priced.net == 0
        or not (discount.earned_by.is_empty() or discount.earned_by.has(priced.item.code))
    )
  }
}
