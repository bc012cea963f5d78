// A completed sale. Only this module can make one, so every sale balances.
import ./basket { Basket }
import ./discounts { Overage, PricedItem }
import ./entry { LineId, LocalTime }
import ./money { Payment, Usd }
import ./transactions { Transaction }

// The transaction that finished a sale, and when it did.
pub data Receipt { time: LocalTime, id: LineId }

pub Receipt is Ordered

pub data PaymentAt { register: Text, payment: Payment }

// What was handed over for a basket, in order, and what was given back as change.
pub data Tendered { payments: List<PaymentAt> = [], change: Usd = 0 }

pub type Sale {
  pub readonly receipt: Receipt,
  pub readonly register: Text,
  pub readonly items: List<PricedItem>,
  pub readonly overage: List<Overage>,
  pub readonly tax: Usd,
  pub readonly total: Usd,
  pub readonly tendered: Tendered,
  pub readonly transaction_ids: List<LineId>,  // from the basket's first to the receipt's
  pub readonly basket: ProofOnly<Basket>,
  pub readonly parts: ProofOnly<List<Transaction>>,  // the transactions that it was rung up in
}
  // It has its basket's items and tax, and every discount that stands in that basket. Its stray
  // coupons either all lapse, or are all overage.
  claim @items.map(priced => priced.item) == @basket.items and @tax == @basket.tax
  claim discounts.carries(@items, @overage, @basket.discounts)
    or discounts.carries_with_strays(@items, @overage, @basket.discounts)
  // It balances, and the store never pays anyone to take its goods.
  claim @total == @items.sum(priced => priced.net) - @overage.sum(each => Usd(each.amount)) + @tax
  claim @total >= 0
  claim @total == @tendered.payments.sum(each => each.payment.amount) - @tendered.change
  // If anyone was paid for it, it doesn't count at a register that took nothing.
  claim if @tendered.payments.any(each => each.payment.amount > 0) {
    @tendered.payments.any(each => each.register == @register and each.payment.amount > 0)
  }

// Why a basket can't be a sale.
pub type Refusal = no_items | discount_too_large(code: Text) | unbalanced(total: Usd, paid: Usd)

pub fn Sale.of(
  take receipt: Receipt,
  basket: Basket,
  take tendered: Tendered,
  take transaction_ids: List<LineId>,
  parts: ProofOnly<List<Transaction>>,
) -> Sale {
  claim if succeeds {
    result.items.map(priced => priced.item) == basket.items and result.tendered == old tendered
  }

  claim if succeeds { result.transaction_ids == old transaction_ids }
  claim if succeeds {
    result.basket == basket and result.parts == parts and result.receipt == old receipt
  }

  // It counts where money was last taken for it, or if none was, where it was finished.
  claim if succeeds {
    payments = result.tendered.payments
    if payments.find_last_where(each => each.payment.amount > 0) is some(at) {
      result.register == payments[at].register
    } else {
      result.register == result.receipt.id.register
    }
  }

  // However its discounts fall, a basket is refused only if it's empty, comes to less than 0.00 or
  // isn't paid for exactly, with either all or none of its stray coupons taken off.
  spec due = discounts.subtotal(basket.items, basket.discounts) + basket.tax
  spec strays = discounts.strays(basket.items, basket.discounts).sum(each => Usd(each.amount))
  spec taken = (old tendered).payments.sum(each => each.payment.amount) - (old tendered).change
  claim succeeds
    == (basket.items.size > 0 and taken >= 0 and (taken == due or taken == due - strays))

  if basket.items.is_empty() { fail Refusal.no_items }
  paid = tendered.payments.sum(each => each.payment.amount) - tendered.change
  pricing = discounts.price_as_paid(basket.items, basket.discounts, basket.tax, paid) catch e {
    fail Refusal.discount_too_large(e.code)
  }

  total = pricing.subtotal() + basket.tax
  if total != paid { fail Refusal.unbalanced(total, paid) }

  register = if tendered.payments.last_where(each => each.payment.amount > 0) is some(last) {
    copy last.register
  } else {
    copy receipt.id.register
  }

  Sale {
    receipt,
    register,
    items: pricing.items,
    overage: pricing.overage,
    tax: basket.tax,
    total,
    tendered,
    transaction_ids,
    basket: proof_only(basket),
    parts,
  }
}
