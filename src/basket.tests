fn scan(code: Str, price: Amount, description: Str = "") -> Change {
  :scan(Item { code, price, description })
}

fn basket_of(changes: [Change]) -> Basket {
  var basket = Basket()
  for change in changes { _ = basket.apply(change) }
  basket
}

test "a void cancels only the latest of the items that match" {
  basket = basket_of([
    scan("A", 1.00, "first"),
    scan("A", 1.00, "second"),
    scan("A", 0.50, "marked down"),
    scan("B", 1.00, "another"),
    :void("A", 1.00),
  ])
  expect basket.items.map(item => item.description) == ["first", "marked down", "another"]
}

test "a void doesn't cancel a later item, or one that's already void" {
  var basket = basket_of([scan("A", 1.00), :void("A", 1.00)])
  expect not basket.apply(:void("A", 1.00))
  expect basket.apply(scan("A", 1.00))
  expect basket.items.size == 1
}

test "the latest tax stands" { expect basket_of([:tax(0.40), :tax(0.25)]).tax == 0.25 }
