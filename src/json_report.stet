// The books, written for another program to read. These types are the output's layout.
import json { Json }
import ./books { Books, Remark }
import ./discounts { PricedItem }
import ./drawers { CashFlow, Drawer }
import ./entry { DiscountKind }
import ./money { Payment, Tender, Usd }
import ./returns { Return }
import ./sale { Sale }

data Report {
  sales: List<SaleRecord>,
  sales_total: Usd,
  returns: List<ReturnRecord>,
  returns_total: Usd,
  net_total: Usd,
  drawers: List<DrawerRecord>,
  findings: List<Remark>,
}

Report is Json

data SaleRecord {
  receipt: Text,
  register: Text,
  time: Text,
  items: List<ItemRecord>,
  overage: List<DeductionRecord>,
  tax: Usd,
  total: Usd,
  payments: List<PaymentRecord>,
  change: Usd,
}

data ItemRecord {
  code: Text,
  description: Text,
  price: Usd,
  discounts: List<DeductionRecord>,
  net: Usd,
}

// An item's share of a discount, or a sale's overage.
data DeductionRecord { kind: DiscountKind, code: Text, amount: Usd }

data PaymentRecord { register: Text, tender: Tender, amount: Usd }

data ReturnRecord {
  line: Text,
  register: Text,
  time: Text,
  sale: Text,
  is_checked: Bool,
  code: Text,
  description: Text,
  net: Usd,
  overage: Usd,
  tax: Usd,
  rounding: Usd,
  total: Usd,
  refunds: List<Payment>,
}

data DrawerRecord {
  drawer: Text,
  register: Text,
  opened: Text,
  closed: Text?,
  cash: CashFlow,
  expected: Usd,
  counted: Usd?,
  over: Usd?,
  has_lost_lines: Bool,  // whether it's in doubt, which it also is with no OPEN
}

pub fn write(books: Books) -> Text {
  // A program that reads the output finds just what the books say.
  claim json.try_decode<Report>(result) is some(report) and shows_books(report, books)

  json.encode(Report {
    sales: books.sales.map(sold => sale_record(sold)),
    sales_total: books.sales_total(),
    returns: books.returns.map(made => return_record(made)),
    returns_total: books.returns_total(),
    net_total: books.net_total(),
    drawers: books.drawers.map(drawer => drawer_record(drawer)),
    findings: books.remarks(),
  }) + "\n"
}

fn sale_record(sold: Sale) -> SaleRecord {
  claim shows_sale(result, sold)

  // The record itself balances, and not only the sale that it's made from.
  claim result.total
    == result.items.sum(item => item.net) - result.overage.sum(each => each.amount) + result.tax
  claim result.total == result.payments.sum(payment => payment.amount) - result.change

  SaleRecord {
    receipt: "{sold.receipt.id}",
    register: sold.register,
    time: sold.receipt.time,
    items: sold.items.map(priced => item_record(priced)),
    overage: sold.overage.map(each => DeductionRecord {
      kind: each.kind,
      code: each.code,
      amount: each.amount,
    }),
    tax: sold.tax,
    total: sold.total,
    payments: sold.tendered.payments.map(each => PaymentRecord {
      register: each.register,
      tender: each.payment.tender,
      amount: each.payment.amount,
    }),
    change: sold.tendered.change,
  }
}

fn item_record(priced: PricedItem) -> ItemRecord {
  ItemRecord {
    code: priced.item.code,
    description: priced.item.description,
    price: priced.item.price,
    discounts: priced.shares.map(share => DeductionRecord {
      kind: share.kind,
      code: share.code,
      amount: share.amount,
    }),
    net: priced.net,
  }
}

fn return_record(made: Return) -> ReturnRecord {
  claim shows_return(result, made)

  ReturnRecord {
    line: "{made.line.id}",
    register: made.line.id.register,
    time: made.line.time,
    sale: "{made.sale}",
    is_checked: made.is_checked(),
    code: made.line.slip.code,
    description: made.description,
    net: made.net,
    overage: made.overage,
    tax: made.tax,
    rounding: made.rounding,
    total: made.total,
    refunds: made.line.slip.refunds,
  }
}

fn drawer_record(drawer: Drawer) -> DrawerRecord {
  claim shows_drawer(result, drawer)

  DrawerRecord {
    drawer: "{drawer.id}",
    register: drawer.id.register,
    opened: drawer.opened,
    closed: drawer.closed,
    cash: drawer.flow,
    expected: drawer.expected(),
    counted: drawer.counted,
    over: drawer.over(),
    has_lost_lines: drawer.is_in_doubt,
  }
}

spec fn shows_books(report: Report, books: Books) -> Bool {
  report.sales.size == books.sales.size
    and (every at, sold in books.sales { shows_sale(report.sales[at], sold) })
    and report.sales_total == books.sales.sum(sold => sold.total)
    and report.returns.size == books.returns.size
    and (every at, made in books.returns { shows_return(report.returns[at], made) })
    and report.returns_total == books.returns.sum(made => made.total)
    and report.net_total == report.sales_total - report.returns_total
    and report.drawers.size == books.drawers.size
    and (every at, drawer in books.drawers { shows_drawer(report.drawers[at], drawer) })
    and report.findings == books.remarks()
}

spec fn shows_sale(record: SaleRecord, sold: Sale) -> Bool {
  record.receipt == "{sold.receipt.id}"
    and (record.register, record.time) == (sold.register, sold.receipt.time)
    and (record.tax, record.total, record.change) == (sold.tax, sold.total, sold.tendered.change)
    and record.items.map(each => (each.code, each.description, each.price))
      == sold.items.map(each => (each.item.code, each.item.description, Usd(each.item.price)))
    and record.items.map(each => each.net) == sold.items.map(each => each.net)
    and record.items.map(
      each => each.discounts.map(share => (share.kind, share.code, share.amount))
    ) == sold.items.map(each => each.shares.map(share => (share.kind, share.code, share.amount)))
    and record.overage.map(each => (each.kind, each.code, each.amount))
      == sold.overage.map(each => (each.kind, each.code, Usd(each.amount)))
    and record.payments.map(each => (each.register, each.tender, each.amount))
      == sold.tendered.payments.map(
        each => (each.register, each.payment.tender, Usd(each.payment.amount))
      )
}

spec fn shows_return(record: ReturnRecord, made: Return) -> Bool {
  (record.line, record.sale) == ("{made.line.id}", "{made.sale}")
    and (record.register, record.time) == (made.line.id.register, made.line.time)
    and record.is_checked == (made.unit is not none)
    and (record.code, record.description) == (made.line.slip.code, made.description)
    and (record.net, record.overage) == (made.net, made.overage)
    and (record.tax, record.rounding, record.total) == (made.tax, made.rounding, made.total)
    and record.refunds == made.line.slip.refunds
}

spec fn shows_drawer(record: DrawerRecord, drawer: Drawer) -> Bool {
  record.drawer == "{drawer.id}"
    and record.register == drawer.id.register
    and (record.opened, record.closed) == (drawer.opened, drawer.closed)
    and (record.cash, record.counted) == (drawer.flow, drawer.counted)
    and record.expected == drawers.balance(drawer.flow)
    and (if drawer.counted is some(counted) {
      record.over is some(over) and over == counted - record.expected
    } else {
      record.over is none
    })
    and record.has_lost_lines == drawer.is_in_doubt
}
