// Spreads a basket's discounts over the items that earned them.
part room, stray_coupons

import ./entry { Discount, DiscountKind, Item }
import ./money { Amount, Usd }

// One item's part of a discount. `turn` is that discount's place in the order of spreading, which
// tells two coupons with one code apart.
pub data Share { kind: DiscountKind, code: Text, amount: Usd, turn: Size }

pub type PricedItem {
  pub readonly item: Item,
  pub readonly shares: List<Share>,
  pub readonly net: Usd,
}
  claim @net == @item.price - @shares.sum(share => share.amount)
  claim 0 <= @net <= @item.price
  claim every share in @shares { share.amount > 0 }

type Excess = Usd where it > 0

// What's left of a discount once its units are at 0.00, or all of a coupon that has none. It comes
// off the total, and off no item.
pub data Overage { kind: DiscountKind, code: Text, amount: Excess }

// The overage is in the order of spreading, and any stray coupons come last.
pub type Pricing { pub readonly items: List<PricedItem>, pub readonly overage: List<Overage> }

pub fn Pricing.subtotal(self) -> Usd {
  @items.sum(priced => priced.net) - @overage.sum(each => Usd(each.amount))
}

// The discounts are worth more than the items and the tax. `code` is that of one that doesn't fit.
pub data TooLarge { code: Text }

// A discount with none of its items in the basket lapses here.
fn price_items(items: [Item], discounts: [Discount], tax: Amount) -> Pricing {
  claim fails == (subtotal(items, discounts) + tax < 0)
  claim if succeeds { result.items.map(priced => priced.item) == items }
  claim if succeeds { carries(result.items, result.overage, discounts) }

  // Narrow discounts go first, since they have the least choice of items.
  narrowest_first = discounts.sorted_by(each => (each.earned_by.is_empty(), each.earned_by.size))
  usual = spread_in_order(items, narrowest_first)
  if usual.overage.is_empty() { return usual }

  // Small discounts may have taken the only units that a large one would fit on.
  largest_first = discounts.sorted_by(each => (each.earned_by.is_empty(), -each.amount.units))
  afresh = spread_in_order(items, largest_first)
  misfit = afresh.overage.first() else return afresh

  if usual.subtotal() + tax < 0 { fail TooLarge { code: misfit.code } }
  usual
}

fn spread_in_order(items: [Item], discounts: [Discount]) -> Pricing {
  // A discount on the whole basket can go anywhere, so it mustn't take room that another needs.
  proved require every at in 1..discounts.size {
    if discounts[at - 1].earned_by.is_empty() { discounts[at].earned_by.is_empty() }
  }

  claim result.items.map(priced => priced.item) == items
  claim carries(result.items, result.overage, discounts)
  claim if result.overage.is_empty() { subtotal(items, discounts) >= 0 }

  var priced = items.map(item => PricedItem { item, shares: [], net: item.price })
  var overage = List<Overage>()
  var earners = List<List<Size>>()  // the items that earned each discount so far
  for at, discount in discounts {
    invariant priced.map(each => each.item) == items
    invariant every kind: DiscountKind, code: Text {
      carried(priced, kind, code) + left_over(overage, kind, code)
        == discounts[..at].sum(each => worth_as(each, items, kind, code))
    }

    invariant priced.sum(each => each.net) - overage.sum(each => Usd(each.amount))
      == subtotal(items, discounts[..at])
    invariant earners.size == at and are_earners(earners, items, discounts)
    invariant are_shares_of(priced, discounts)

    is_earner = find_earners(priced, discount)
    if is_earner.has(true) {
      make_room(edit priced, discount.amount, is_earner, earners, proof_only(discounts))
    }

    rest = spread(edit priced, discount, at, is_earner)
    if rest > 0 {
      overage.push(Overage { kind: discount.kind, code: discount.code, amount: rest })
    }

    earners.push(positions_of(is_earner))
  }

  Pricing { items: priced, overage }
}

// Takes a discount off its items, in proportion to what's left to pay on each, and returns the part
// that doesn't fit. It lapses if they have all been voided.
fn spread(edit items: List<PricedItem>, discount: Discount, turn: Size, is_earner: [Bool]) -> Usd {
  proved require marks_earners(is_earner, items.map(priced => priced.item), discount)
  claim items.size == old items.size
  claim every at in 0..items.size { items[at].item == (old items)[at].item }

  // Only an item that the discount names is touched, and the shares add up to the cent.
  claim every at in 0..items.size {
    covers(discount, items[at].item) or items[at] == (old items)[at]
  }

  spec taken = worth(discount, (old items).map(priced => priced.item)) - result
  claim result >= 0
    and items.sum(priced => priced.net) == (old items).sum(priced => priced.net) - taken

  // Some is left only if its units are all at 0.00.
  claim if result > 0 {
    every at in 0..items.size {
      if is_earner[at] { items[at].net == 0 }
    }
  }

  // What comes off is recorded under the discount's own kind and code.
  claim every kind: DiscountKind, code: Text {
    carried(items, kind, code)
      == carried(old items, kind, code)
        + (if discount.kind == kind and discount.code == code { taken } else { 0 })
  }

  claim every at in 0..items.size {
    every share in items[at].shares {
      (old items)[at].shares.has(share)
        or (share.turn == turn and is_share_of(share, items[at].item, discount))
    }
  }

  if discount.amount == 0 or not is_earner.has(true) { return 0 }

  weights = cents_left(items, is_earner)
  fitting = min(Usd(discount.amount), Usd.units(weights.sum()))
  if fitting == 0 { return discount.amount }
  amounts = fitting.split_by_weights(weights) else panic("an earner has a price")

  for at, amount in amounts {
    invariant every kind: DiscountKind, code: Text {
      carried(items, kind, code)
        == carried(old items, kind, code)
          + (if discount.kind == kind and discount.code == code { amounts[..at].sum() } else { 0 })
    }

    if amount == 0 { continue }
    items[at].take_off(Share { kind: discount.kind, code: discount.code, amount, turn })
  }

  discount.amount - fitting
}

// What's left to pay on each item that's marked, and 0 for the others.
fn cents_left(items: [PricedItem], is_marked: [Bool]) -> List<Int> {
  List.filled_by(items.size, at => if is_marked[at] { items[at].net.units } else { 0 })
}

fn positions_of(is_marked: [Bool]) -> List<Size> {
  claim every at in result { at < is_marked.size and is_marked[at] }

  var positions = List<Size>()
  for at in 0..is_marked.size {
    if is_marked[at] { positions.push(at) }
  }

  positions
}

// Picks a different unit for each code that the discount names. Of units with the same code, it
// picks the one with the most left to pay, so that two coupons for two units go on one each.
fn find_earners(items: [PricedItem], discount: Discount) -> List<Bool> {
  claim marks_earners(result, items.map(priced => priced.item), discount)

  var is_earner = List.filled(items.size, discount.earned_by.is_empty())
  for code in discount.earned_by {
    if dearest_unpicked(items, is_earner, code) is some(at) { is_earner[at] = true }
  }

  is_earner
}

fn dearest_unpicked(items: [PricedItem], is_picked: [Bool], code: Str) -> Size? {
  require is_picked.size == items.size
  claim if result is some(at) { at < items.size and items[at].item.code == code }
  claim if result is none {
    every at in 0..items.size { is_picked[at] or items[at].item.code != code }
  }

  var dearest: Size? = none
  for at, priced in items {
    if is_picked[at] or priced.item.code != code { continue }
    if dearest is some(best) and items[best].net >= priced.net { continue }
    dearest = at
  }

  dearest
}

fn PricedItem.take_off(edit self, take share: Share) {
  proved require 0 < share.amount <= @net

  @net -= share.amount
  @shares.push(share)
}

// The items and the overage carry each of these discounts once and in full, and nothing else. The
// reports only say which kind and code a share is from, so coupons with one code are taken
// together.
pub spec fn carries(priced: [PricedItem], overage: [Overage], discounts: [Discount]) -> Bool {
  items = priced.map(each => each.item)
  (every kind: DiscountKind, code: Text {
    carried(priced, kind, code) + left_over(overage, kind, code)
      == discounts.sum(each => worth_as(each, items, kind, code))
  })
    and priced.sum(each => each.net) - overage.sum(each => Usd(each.amount))
      == subtotal(items, discounts)
    and every each in priced {
      every share in each.shares { is_earned(share, each.item, discounts) }
    }
}

// What the register asks for before tax, wherever the discounts fall.
pub spec fn subtotal(items: [Item], discounts: [Discount]) -> Usd {
  items.sum(item => Usd(item.price)) - discounts.sum(each => worth(each, items))
}

spec fn carried(items: [PricedItem], kind: DiscountKind, code: Text) -> Usd {
  items.sum(priced => priced.shares.sum(share => amount_as(share, kind, code)))
}

spec fn left_over(overage: [Overage], kind: DiscountKind, code: Text) -> Usd {
  overage.sum(each => if each.kind == kind and each.code == code { Usd(each.amount) } else { 0 })
}

spec fn amount_as(share: Share, kind: DiscountKind, code: Text) -> Usd {
  if share.kind == kind and share.code == code { share.amount } else { 0 }
}

// A discount is worth its whole amount, unless none of its items is in the basket.
spec fn worth(discount: Discount, items: [Item]) -> Usd {
  if items.any(item => covers(discount, item)) { discount.amount } else { 0 }
}

spec fn worth_as(discount: Discount, items: [Item], kind: DiscountKind, code: Text) -> Usd {
  if discount.kind == kind and discount.code == code { worth(discount, items) } else { 0 }
}

spec fn is_earned(share: Share, item: Item, discounts: [Discount]) -> Bool {
  share.amount > 0 and any each in discounts {
    each.kind == share.kind and each.code == share.code and covers(each, item)
  }
}

// Each share is of the discount at its turn, which names its item.
spec fn are_shares_of(priced: [PricedItem], discounts: [Discount]) -> Bool {
  every each in priced {
    every share in each.shares {
      discounts.get(share.turn) is some(discount) and is_share_of(share, each.item, discount)
    }
  }
}

spec fn is_share_of(share: Share, item: Item, discount: Discount) -> Bool {
  share.kind == discount.kind and share.code == discount.code and covers(discount, item)
}

spec fn are_earners(earners: [List<Size>], items: [Item], discounts: [Discount]) -> Bool {
  earners.size <= discounts.size and every turn, positions in earners {
    every at in positions { at < items.size and covers(discounts[turn], items[at]) }
  }
}

spec fn marks_earners(is_earner: [Bool], items: [Item], discount: Discount) -> Bool {
  is_earner.size == items.size
    and (every at in 0..items.size {
      if is_earner[at] { covers(discount, items[at]) }
    })
    and if items.any(item => covers(discount, item)) { is_earner.has(true) }
}

spec fn covers(discount: Discount, item: Item) -> Bool {
  discount.earned_by.size == 0 or discount.earned_by.has(item.code)
}
