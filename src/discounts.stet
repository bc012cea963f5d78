// Spreads a basket's discounts over the items that earned them.
import ./entry { Discount, DiscountKind, Item }
import ./money { Usd }

// One item's part of a discount.
pub data Share { kind: DiscountKind, code: Text, amount: Usd }

pub type PricedItem {
  pub readonly item: Item,
  pub readonly shares: List<Share>,
  pub readonly net: Usd,
}
  claim @net == @item.price - @shares.sum(share => share.amount)
  claim 0 <= @net <= @item.price

// A discount is worth more than what's left to pay on the items that earned it.
pub data TooLarge { code: Text }

pub fn price_items(items: [Item], discounts: [Discount]) -> List<PricedItem> {
  claim if succeeds { result.map(priced => priced.item) == items }
  claim if succeeds { carries(result, discounts) }

  var priced = items.map(item => PricedItem { item, shares: [], net: item.price })

  // Narrow discounts go first, so that a wide one can't use up the only item that they could go on.
  narrowest_first = discounts.sorted_by(each => (each.earned_by.is_empty(), each.earned_by.size))
  for at, discount in narrowest_first {
    invariant priced.map(each => each.item) == items
    invariant every kind: DiscountKind, code: Text {
      carried(priced, kind, code)
        == narrowest_first[..at].sum(each => worth_as(each, items, kind, code))
    }

    invariant priced.sum(each => each.net)
      == items.sum(item => Usd(item.price)) - narrowest_first[..at].sum(each => worth(each, items))
    invariant every each in priced {
      every share in each.shares { is_earned(share, each.item, discounts) }
    }

    spread(edit priced, discount)
  }

  priced
}

// The items carry each of these discounts once and in full, and nothing else. A share only says
// which kind and code it's from, so coupons with one code are taken together.
pub spec fn carries(priced: [PricedItem], discounts: [Discount]) -> Bool {
  items = priced.map(each => each.item)
  (every kind: DiscountKind, code: Text {
    carried(priced, kind, code) == discounts.sum(each => worth_as(each, items, kind, code))
  })
    and priced.sum(each => each.net)
      == items.sum(item => Usd(item.price)) - discounts.sum(each => worth(each, items))
    and every each in priced {
      every share in each.shares { is_earned(share, each.item, discounts) }
    }
}

spec fn carried(items: [PricedItem], kind: DiscountKind, code: Text) -> Usd {
  items.sum(priced => priced.shares.sum(share => if share.kind == kind and share.code == code {
    share.amount
  } else {
    0
  }))
}

// A discount is worth its whole amount, unless none of its items is in the basket.
spec fn worth(discount: Discount, items: [Item]) -> Usd {
  if items.any(item => covers(discount, item)) { discount.amount } else { 0 }
}

spec fn worth_as(discount: Discount, items: [Item], kind: DiscountKind, code: Text) -> Usd {
  if discount.kind == kind and discount.code == code { worth(discount, items) } else { 0 }
}

spec fn is_earned(share: Share, item: Item, discounts: [Discount]) -> Bool {
  share.amount > 0 and any each in discounts {
    each.kind == share.kind and each.code == share.code and covers(each, item)
  }
}

// Takes a discount off its items, in proportion to what's left to pay on each. It lapses if they
// have all been voided.
fn spread(edit items: List<PricedItem>, discount: Discount) {
  claim items.size == old items.size
  claim every at in 0..items.size { items[at].item == (old items)[at].item }

  // Only an item that the discount names is touched, and the shares add up to the cent.
  claim every at in 0..items.size {
    covers(discount, items[at].item) or items[at] == (old items)[at]
  }

  claim if succeeds and (old items).any(priced => covers(discount, priced.item)) {
    items.sum(priced => priced.net) == (old items).sum(priced => priced.net) - discount.amount
  }

  // What comes off is recorded under the discount's own kind and code.
  claim every kind: DiscountKind, code: Text {
    if succeeds {
      carried(items, kind, code)
        == carried(old items, kind, code)
          + worth_as(discount, (old items).map(priced => priced.item), kind, code)
    }
  }

  claim every at in 0..items.size {
    every share in items[at].shares {
      (old items)[at].shares.has(share) or is_earned(share, items[at].item, [discount])
    }
  }

  is_earner = find_earners(items, discount)
  if discount.amount == 0 or not is_earner.has(true) { return }

  weights = List.filled_by(items.size, at => if is_earner[at] { items[at].net.units } else { 0 })
  if discount.amount.units > weights.sum() { fail TooLarge { code: discount.code } }
  amounts = Usd(discount.amount).split_by_weights(weights) else panic("an earner has a price")

  for at, amount in amounts {
    invariant every kind: DiscountKind, code: Text {
      carried(items, kind, code)
        == carried(old items, kind, code)
          + (if discount.kind == kind and discount.code == code { amounts[..at].sum() } else { 0 })
    }

    if amount == 0 { continue }
    items[at].take_off(Share { kind: discount.kind, code: discount.code, amount })
  }
}

spec fn covers(discount: Discount, item: Item) -> Bool {
  discount.earned_by.size == 0 or discount.earned_by.has(item.code)
}

// Picks a different unit for each code that the discount names. Of units with the same code, it
// picks the one with the most left to pay, so that two coupons for two units go on one each.
fn find_earners(items: [PricedItem], discount: Discount) -> List<Bool> {
  claim result.size == items.size
  claim every at in 0..items.size {
    if result[at] { covers(discount, items[at].item) }
  }

  claim if items.any(priced => covers(discount, priced.item)) { result.has(true) }

  var is_earner = List.filled(items.size, discount.earned_by.is_empty())
  for code in discount.earned_by {
    if dearest_unpicked(items, is_earner, code) is some(at) { is_earner[at] = true }
  }

  is_earner
}

fn dearest_unpicked(items: [PricedItem], is_picked: [Bool], code: Str) -> Size? {
  require is_picked.size == items.size
  claim if result is some(at) { at < items.size and items[at].item.code == code }
  claim if result is none {
    every at in 0..items.size { is_picked[at] or items[at].item.code != code }
  }

  var dearest: Size? = none
  for at, priced in items {
    if is_picked[at] or priced.item.code != code { continue }
    if dearest is some(best) and items[best].net >= priced.net { continue }
    dearest = at
  }

  dearest
}

fn PricedItem.take_off(edit self, take share: Share) {
  proved require 0 <= share.amount <= @net

  @net -= share.amount
  @shares.push(share)
}
