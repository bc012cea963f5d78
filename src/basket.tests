fn scan(code: Str, price: Amount, description: Str = "") -> Change {
  :scan(Item { code, price, description })
}

fn discount(kind: entry.DiscountKind, code: Str, amount: Amount) -> Change {
  :discount(Discount { kind, code, amount, earned_by: [] })
}

fn basket_of(changes: [Change]) -> Basket {
  var basket = Basket()
  for change in changes { _ = basket.apply(change) }
  basket
}

test "a void cancels only the latest of the items that match" {
  basket = basket_of([
    scan("A", 1.00, "first"),
    scan("A", 1.00, "second"),
    scan("A", 0.50, "marked down"),
    scan("B", 1.00, "another"),
    :void("A", 1.00),
  ])
  expect basket.items.map(item => item.description) == ["first", "marked down", "another"]
}

test "a void doesn't cancel a later item, or one that's already void" {
  var basket = basket_of([scan("A", 1.00), :void("A", 1.00)])
  expect not basket.apply(:void("A", 1.00))
  expect basket.apply(scan("A", 1.00))
  expect basket.items.size == 1
}

test "the latest tax stands" { expect basket_of([:tax(0.40), :tax(0.25)]).tax == 0.25 }

test "a repriced offer replaces the earlier price of that offer alone" {
  basket = basket_of([
    discount(:offer, "X", 1.00),
    discount(:offer, "Y", 2.00),
    discount(:coupon, "X", 3.00),
    discount(:offer, "X", 4.00),
  ])
  expect basket.discounts.map(each => each.amount) == [2.00, 3.00, 4.00]
}

test "coupons add up, and a void takes back the latest one with its code" {
  var basket = basket_of([
    discount(:coupon, "X", 1.00),
    discount(:coupon, "X", 2.00),
    discount(:offer, "X", 3.00),
    :void_coupon("X"),
  ])
  expect not basket.apply(:void_coupon("Y"))
  expect basket.discounts.map(each => each.amount) == [1.00, 3.00]
}
