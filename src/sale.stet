// A completed sale. Only this module can make one, so every sale balances.
import ./basket { Basket }
import ./entry { Item, LineId, LocalTime }
import ./money { Payment, Usd }

// The transaction that finished a sale, and when it did.
pub data Receipt { id: LineId, time: LocalTime }

pub data PaymentAt { register: Text, payment: Payment }

// What was handed over for a basket, in order, and what was given back as change.
pub data Tendered { payments: List<PaymentAt> = [], change: Usd = 0 }

pub type Sale {
  pub readonly receipt: Receipt,
  pub readonly register: Text,
  pub readonly items: List<Item>,
  pub readonly tax: Usd,
  pub readonly total: Usd,
  pub readonly tendered: Tendered,
}
  claim @total == @items.sum(item => item.price) + @tax
  claim @total == @tendered.payments.sum(each => each.payment.amount) - @tendered.change

// Why a basket can't be a sale.
pub type Refusal = no_items | unbalanced(total: Usd, paid: Usd)

pub fn Sale.of(take receipt: Receipt, basket: Basket, take tendered: Tendered) -> Sale {
  if basket.items.is_empty() { fail Refusal.no_items }
  total = basket.items.sum(item => item.price) + basket.tax
  paid = tendered.payments.sum(each => each.payment.amount) - tendered.change
  if total != paid { fail Refusal.unbalanced(total, paid) }

  register = if tendered.payments.last() is some(last) {
    copy last.register
  } else {
    copy receipt.id.register
  }

  Sale { receipt, register, items: basket.items, tax: basket.tax, total, tendered }
}
