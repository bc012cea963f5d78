import ./entry { Discount, Item }
import ./money { Amount, Tender }

fn sell(
  prices: [Amount],
  tax: Amount,
  payments: [PaymentAt],
  change: Usd = 0,
  coupon: Amount = 0,
) -> Sale {
  var basket = Basket()
  for price in prices {
    _ = basket.apply(:scan(Item { code: "A", price, description: "" }))
  }

  _ = basket.apply(:tax(tax))
  _ = basket.apply(:discount(Discount { kind: :coupon, code: "C", amount: coupon, earned_by: [] }))
  receipt = Receipt { id: LineId { register: "R9", number: 1 }, time: "2027-01-08T09:00:00" }
  Sale.of(receipt, basket, Tendered { payments, change }, [receipt.id], proof_only([]))
}

fn paid(register: Str, tender: Tender, amount: Amount) -> PaymentAt {
  PaymentAt { register, payment: Payment { tender, amount } }
}

test "a sale equals its payments minus change" {
  payments = [paid("R1", :card, 2.00), paid("R1", :cash, 5.00)]
  expect sell([1.25, 3.00], 0.30, payments, change: 2.45).total == 4.55
}

test "a basket that's a cent out either way is no sale" {
  expect sell([1.25], 0, [paid("R1", :cash, 1.24)]) fails :unbalanced(1.25, 1.24)
  expect sell([1.25], 0, [paid("R1", :cash, 1.26)]) fails :unbalanced(1.25, 1.26)
}

test "an empty basket is no sale" { expect sell([], 0, []) fails :no_items }

test "a sale counts where its last payment was taken, or else where it was finished" {
  expect sell([3.00], 0, [paid("R1", :gift, 2.00), paid("R2", :cash, 1.00)]).register == "R2"
  expect sell([0.00], 0, []).register == "R9"
}

test "a sale's total is after its discounts" {
  expect sell([3.00], 0.10, [paid("R1", :card, 2.10)], coupon: 1.00).total == 2.10
  expect sell([3.00], 0.10, [], coupon: 3.10).total == 0.00
  expect sell([3.00], 0.10, [], change: each(0.00, 0.01), coupon: 3.11) fails :discount_too_large(
    "C"
  )
}
