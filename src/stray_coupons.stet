// A stray coupon has none of its items in the basket. A register may have taken it off anyway, and
// only what was paid can show whether it did.
part of discounts

// Prices the items with all of the stray coupons as overage, if that's what makes the basket come
// to `paid`, at 0.00 or more. Otherwise they all lapse, whether or not the basket then balances.
pub fn price_as_paid(items: [Item], discounts: [Discount], tax: Amount, paid: Usd) -> Pricing {
  spec due = subtotal(items, discounts) + tax
  spec less_strays = due - strays(items, discounts).sum(each => Usd(each.amount))
  claim fails == (due < 0)
  claim if succeeds { result.items.map(priced => priced.item) == items }
  claim if succeeds {
    total =
      result.items.sum(priced => priced.net) - result.overage.sum(each => Usd(each.amount)) + tax
    if paid >= 0 and paid == less_strays {
      total == paid and carries_with_strays(result.items, result.overage, discounts)
    } else {
      total == due and carries(result.items, result.overage, discounts)
    }
  }

  var pricing = price_items(items, discounts, tax)
  unpaid = pricing.subtotal() + tax - paid
  if unpaid == 0 or paid < 0 { return pricing }

  overage = stray_overage(pricing.items, discounts)
  if overage.sum(each => Usd(each.amount)) == unpaid { pricing.overage.append(overage) }
  pricing
}

// The overage if the register took off every stray coupon.
fn stray_overage(items: [PricedItem], discounts: [Discount]) -> List<Overage> {
  spec coupons = strays(items.map(priced => priced.item), discounts)
  claim is_all_of(result, coupons)
  claim result.sum(each => Usd(each.amount)) == coupons.sum(each => Usd(each.amount))

  var overage = List<Overage>()
  for discount in discounts {
    if discount.kind != :coupon or discount.amount == 0 { continue }
    if find_earners(items, discount).has(true) { continue }
    overage.push(Overage { kind: :coupon, code: discount.code, amount: discount.amount })
  }

  overage
}

// The coupons above 0.00 that have none of their items in the basket.
pub spec fn strays(items: [Item], discounts: [Discount]) -> [Discount] {
  discounts.filter(
    each => each.kind == :coupon and each.amount > 0 and not items.any(item => covers(each, item))
  )
}

// As `carries`, except that the overage then goes on with each stray coupon.
pub spec fn carries_with_strays(
  priced: [PricedItem],
  overage: [Overage],
  discounts: [Discount],
) -> Bool {
  coupons = strays(priced.map(each => each.item), discounts)
  first = overage.size - coupons.size
  first >= 0
    and carries(priced, overage[..first], discounts)
    and is_all_of(overage[first..], coupons)
}

// The overage is just these discounts, in full and in order.
spec fn is_all_of(overage: [Overage], discounts: [Discount]) -> Bool {
  overage.size == discounts.size and every at, each in overage {
    each.kind == discounts[at].kind
      and each.code == discounts[at].code
      and Usd(each.amount) == Usd(discounts[at].amount)
  }
}
