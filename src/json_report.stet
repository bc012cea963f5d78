// The books, written for another program to read. These types are the output's layout.
import json { Json }
import ./books { Books, Remark }
import ./discounts { PricedItem, Share }
import ./drawers { CashFlow, Drawer }
import ./money { Tender, Usd }
import ./sale { Sale }

data Report {
  sales: List<SaleRecord>,
  sales_total: Usd,
  drawers: List<DrawerRecord>,
  findings: List<Remark>,
}

Report is Json

data SaleRecord {
  receipt: Text,
  register: Text,
  time: Text,
  items: List<ItemRecord>,
  tax: Usd,
  total: Usd,
  payments: List<PaymentRecord>,
  change: Usd,
}

data ItemRecord { code: Text, description: Text, price: Usd, discounts: List<Share>, net: Usd }
data PaymentRecord { register: Text, tender: Tender, amount: Usd }

data DrawerRecord {
  drawer: Text,
  register: Text,
  opened: Text,
  closed: Text?,
  cash: CashFlow,
  expected: Usd,
  counted: Usd?,
  over: Usd?,
  has_lost_lines: Bool,
}

pub fn write(books: Books) -> Text {
  json.encode(Report {
    sales: books.sales.map(sold => sale_record(sold)),
    sales_total: books.sales_total(),
    drawers: books.drawers.map(drawer => drawer_record(drawer)),
    findings: books.remarks(),
  }) + "\n"
}

fn sale_record(sold: Sale) -> SaleRecord {
  // The record itself balances, and not only the sale that it's made from.
  claim result.total == result.items.sum(item => item.net) + result.tax
  claim result.total == result.payments.sum(payment => payment.amount) - result.change

  SaleRecord {
    receipt: "{sold.receipt.id}",
    register: sold.register,
    time: sold.receipt.time,
    items: sold.items.map(priced => item_record(priced)),
    tax: sold.tax,
    total: sold.total,
    payments: sold.tendered.payments.map(each => PaymentRecord {
      register: each.register,
      tender: each.payment.tender,
      amount: each.payment.amount,
    }),
    change: sold.tendered.change,
  }
}

fn item_record(priced: PricedItem) -> ItemRecord {
  ItemRecord {
    code: priced.item.code,
    description: priced.item.description,
    price: priced.item.price,
    discounts: priced.shares,
    net: priced.net,
  }
}

fn drawer_record(drawer: Drawer) -> DrawerRecord {
  DrawerRecord {
    drawer: "{drawer.id}",
    register: drawer.id.register,
    opened: drawer.opened,
    closed: drawer.closed,
    cash: drawer.flow,
    expected: drawer.expected(),
    counted: drawer.counted,
    over: drawer.over(),
    has_lost_lines: drawer.has_lost_lines,
  }
}
