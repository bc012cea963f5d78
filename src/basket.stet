// What's in a basket, as scans, voids, offers and coupons change it.
import ./entry { Change, Discount, Item }
import ./money { Amount }

pub type Basket {
  pub readonly items: List<Item> = [],
  pub readonly discounts: List<Discount> = [],
  pub readonly tax: Amount = 0,
}

pub fn Basket.new() -> Basket { Basket {} }

// Returns false for a void that matches nothing.
pub fn Basket.apply(edit self, change: Change) -> Bool {
  claim if change is :scan(item) { @items == old @items + [item] }
  claim if change is not :scan(_) | :void(_, _) { @items == old @items }

  // A void takes out one item with its code and price, if there is one, and leaves all the rest.
  claim if change is :void(code, price) {
    result == (old @items).any(item => item.code == code and item.price == price)
      and if result { is_less_one(@items, old @items, code, price) } else { @items == old @items }
  }

  match change {
    :scan(item) => @items.push(item)
    :void(code, price) => {
      at = @items.find_last_where(item => item.code == code and item.price == price)
        else return false
      _ = @items.remove(at)
    }
    :discount(discount) => {
      // Coupons add up, but a register writes an offer again each time that it reprices it.
      if discount.kind == :offer {
        @discounts.retain(each => each.kind != :offer or each.code != discount.code)
      }

      @discounts.push(discount)
    }
    :void_coupon(code) => {
      at = @discounts.find_last_where(each => each.kind == :coupon and each.code == code)
        else return false
      _ = @discounts.remove(at)
    }
    :tax(amount) => @tax = amount
  }

  true
}

spec fn is_less_one(after: [Item], before: [Item], code: Text, price: Amount) -> Bool {
  any at in 0..before.size {
    before[at].code == code and before[at].price == price and after == before.without(at)
  }
}
