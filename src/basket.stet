// What's in a basket, as scans, voids, offers and coupons change it.
import ./entry { Change, Discount, Item }
import ./money { Amount }

pub type Basket {
  pub readonly items: List<Item> = [],
  pub readonly discounts: List<Discount> = [],
  pub readonly tax: Amount = 0,
  pub readonly changes: ProofOnly<List<Change>> = proof_only([]),  // all that has been rung up
}
  // However often an offer was repriced, it stands just once, as it was last written.
  claim every code: Text {
    @discounts.filter(each => is_offer(each, code)) == latest_offer(@changes, code)
  }

pub fn Basket.new() -> Basket {
  claim result.items == [] and result.discounts == [] and result.tax == 0 and result.changes == []

  Basket {}
}

// Returns false for a void that matches nothing.
pub fn Basket.apply(edit self, change: Change) -> Bool {
  claim if change is :scan(item) { @items == old @items + [item] }
  claim if change is not :scan(_) | :void(_, _) { @items == old @items }

  // A void takes out one item with its code and price, if there is one, and leaves all the rest.
  claim if change is :void(code, price) {
    result == (old @items).any(item => item.code == code and item.price == price)
      and if result { is_less_one(@items, old @items, code, price) } else { @items == old @items }
  }

  // An offer takes the place of the one with its code, a coupon is added, and the rest all stay.
  claim if change is :discount(added) {
    @discounts
      == (old @discounts).filter(each => not (added.kind == :offer and is_offer(each, added.code)))
        + [added]
  }

  claim if change is :void_coupon(code) {
    result == (old @discounts).any(each => is_coupon(each, code))
      and if result {
        is_less_latest_coupon(@discounts, old @discounts, code)
      } else {
        @discounts == old @discounts
      }
  }

  claim if change is not :discount(_) | :void_coupon(_) { @discounts == old @discounts }
  claim @tax == if change is :tax(amount) { amount } else { old @tax }
  claim @changes == old @changes + [change]

  @changes = proof_only(@changes + [change])
  match change {
    :scan(item) => @items.push(item)
    :void(code, price) => {
      at = @items.find_last_where(item => item.code == code and item.price == price)
        else return false
      _ = @items.remove(at)
    }
    :discount(discount) => {
      // Coupons add up, but a register writes an offer again each time that it reprices it.
      if discount.kind == :offer {
        prove every code: Text { offers_left(@discounts, discount.code, code) } by {
          withdrawing(@discounts, discount.code, code)
        }

        @discounts.retain(each => each.kind != :offer or each.code != discount.code)
      }

      @discounts.push(discount)
    }
    :void_coupon(code) => {
      at = @discounts.find_last_where(each => each.kind == :coupon and each.code == code)
        else return false
      _ = @discounts.remove(at)
    }
    :tax(amount) => @tax = amount
  }

  true
}

spec fn is_less_one(after: [Item], before: [Item], code: Text, price: Amount) -> Bool {
  any at in 0..before.size {
    before[at].code == code and before[at].price == price and after == before.without(at)
  }
}

spec fn is_less_latest_coupon(after: [Discount], before: [Discount], code: Text) -> Bool {
  any at in 0..before.size {
    is_coupon(before[at], code)
      and after == before.without(at)
      and every later in at + 1..before.size { not is_coupon(before[later], code) }
  }
}

spec fn is_offer(each: Discount, code: Text) -> Bool { each.kind == :offer and each.code == code }
spec fn is_coupon(each: Discount, code: Text) -> Bool { each.kind == :coupon and each.code == code }

// The last offer that was written with this code, as a list of one, or of none.
spec fn latest_offer(changes: [Change], code: Text) -> [Discount] {
  last = changes.last() else return []
  if last is :discount(offer) and is_offer(offer, code) { return [offer] }
  latest_offer(changes[..changes.size - 1], code)
}

// Taking out the offers with one code leaves those with any other.
spec fn offers_left(all: [Discount], withdrawn: Text, code: Text) -> Bool {
  all
      .filter(each => each.kind != :offer or each.code != withdrawn)
      .filter(each => is_offer(each, code))
    == if code == withdrawn { [] } else { all.filter(each => is_offer(each, code)) }
}

proof fn withdrawing(all: [Discount], withdrawn: Text, code: Text) {
  claim offers_left(all, withdrawn, code)

  if all.size > 0 { withdrawing(all[..all.size - 1], withdrawn, code) }
}
