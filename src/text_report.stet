// The books, written for a person to read.
import printf
import unicode
import ./books { Books }
import ./discounts { PricedItem }
import ./drawers { Drawer }
import ./money { Usd }
import ./returns { Return }
import ./sale { Sale }

pub fn write(books: Books) -> Text {
  // The report begins with each sale, once.
  claim result.starts_with(books.sales.flat_map(sold => sale_text(sold).bytes))

  var out = ""
  for sold in books.sales { out.add(sale_text(sold)) }
  out.add("{books.sales.size.with_noun("sale", "sales")}, {books.sales_total()} in all\n")

  if not books.returns.is_empty() { out.add("\n{returns_text(books)}") }
  if not books.drawers.is_empty() { out.add("\n{drawers_text(books.drawers)}") }

  for at, remark in books.remarks() {
    if at == 0 { out.add("\n") }
    out.add("{remark.severity}: {printf.replace_control_chars(remark.place)}: {remark.message}\n")
  }

  out
}

fn sale_text(sold: Sale) -> Text {
  claim result.starts_with("Sale {sold.receipt.id} at {sold.register}, ")

  var out = "Sale {sold.receipt.id} at {sold.register}, {sold.receipt.time}\n"
  for priced in sold.items { out.add(row(priced.net, item_label(priced))) }
  for each in sold.overage {
    out.add(row(-Usd(each.amount), "overage on {each.kind} {each.code}"))
  }

  if sold.tax != 0 { out.add(row(sold.tax, "tax")) }
  out.add(row(sold.total, "total"))
  for each in sold.tendered.payments {
    elsewhere = if each.register == sold.register { "" } else { " at {each.register}" }
    out.add(row(each.payment.amount, "paid by {each.payment.tender}{elsewhere}"))
  }

  if sold.tendered.change != 0 { out.add(row(sold.tendered.change, "change")) }
  out + "\n"
}

fn item_label(priced: PricedItem) -> Text {
  item = priced.item
  name = item_name(item.code, item.description)
  if priced.shares.is_empty() { return name }
  shares = priced.shares.map(share => " - {share.amount} {share.kind} {share.code}")
  "{name} ({item.price}{shares.join("")})"
}

fn item_name(code: Str, description: Str) -> Text {
  printf.replace_control_chars("{code} {description}".trim_end())
}

fn returns_text(books: Books) -> Text {
  var out = ""
  for made in books.returns { out.add(return_text(made)) }
  out.add("{books.returns.size.with_noun("return", "returns")}, {books.returns_total()} in all\n")
  out + "{books.net_total()} net of returns\n"
}

fn return_text(made: Return) -> Text {
  line = made.line
  var out = "Return {line.id} at {line.id.register}, {line.time}, from sale {made.sale}\n"
  out.add(row(made.net, item_name(line.slip.code, made.description)))
  if made.overage != 0 { out.add(row(-made.overage, "overage")) }
  if made.tax != 0 { out.add(row(made.tax, "tax")) }
  if made.rounding != 0 { out.add(row(made.rounding, "rounding")) }
  out.add(row(made.total, "total"))
  for refund in line.slip.refunds { out.add(row(refund.amount, "refunded by {refund.tender}")) }
  out + "\n"
}

fn drawers_text(all: [Drawer]) -> Text {
  var rows: List<List<Text>> = [["Drawer", "Opened", "Closed", "Expected", "Counted", "Over"]]
  for drawer in all {
    var cells: List<Text> = [
      "{drawer.id}",
      drawer.opened,
      drawer.closed else "-",
      drawer.expected().text(),
      drawer.counted?.text() else "-",
      drawer.over()?.text() else "-",
    ]
    if drawer.is_in_doubt { cells.push("(lines are missing)") }
    rows.push(cells)
  }

  unicode.format_table(rows, [:left, :left, :left, :right, :right, :right])
}

fn row(amount: Usd, label: Str) -> Text { "{amount.text().pad_start(10)}  {label}\n" }
