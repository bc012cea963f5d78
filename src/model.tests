// Plays out a day in a store that knows what it really sold, and checks that the same comes back
// from its journals. The store shares no code with the program, and counts in cents.
import random
import ./helpers { books_of }

table Product | cents: Int {
  soap        | 349
  gum         | 125
  pills       | 999
}

type Action =
  | scan
  | scan_soap
  | void
  | coupon
  | deposit
  | suspend
  | resume
  | finish
  | cancel
  | restart
  | pay_and_restart
  | restart_and_keep
  | recall
  | post_void
  | take_back
  | practice
  | drop

// Soap is 1.01 off for each pair, and a coupon takes 0.50 off the pills.
data Cart {
  products: List<Product> = [],
  has_coupon: Bool = false,
  cash_paid: Int = 0,
  paid_at: Int? = none,
}

fn Cart.units(self, product: Product) -> Int { @products.count(each => each == product) }

fn Cart.cost(self, product: Product) -> Int {
  saving = match product {
    :soap => @units(:soap) / 2 * 101
    :pills => if @has_coupon and @units(:pills) > 0 { 50 } else { 0 }
    :gum => 0
  }

  @units(product) * product.cents - saving
}

fn Cart.tax(self) -> Int { @cost(:soap) * 7 / 100 }
fn Cart.total(self) -> Int { Product.all.sum(product => @cost(product)) + @tax() }

data Till { lines: Int = 0, cash: Int = 0, cart: Cart? = none, transaction: Text = "" }

// For each product, how many were sold and what they cost together.
data Sold { register: Text, total: Int, products: List<(Int, Int)> }

// The first, second or later unit of a product in a sale.
data Unit { product: Product, nth: Int }

fn Sold.units(self) -> List<Unit> {
  var units = List<Unit>()
  for product in Product.all {
    for nth in 0..@products[Int(product)].0 { units.push(Unit { product, nth }) }
  }

  units
}

fn Sold.paid_for(self, unit: Unit) -> Int {
  (count, cost) = @products[Int(unit.product)]
  unit.product.cents - match unit.product {
    :soap if unit.nth < count / 2 * 2 => 50 + unit.nth % 2
    :pills if unit.nth == 0 => count * unit.product.cents - cost
    else => 0
  }
}

type Store {
  rng: random.Rng,
  tills: List<Till> = [Till {}, Till {}, Till {}],
  lines: List<Text> = [],
  suspended: List<(Text, Cart)> = [],
  sold: Map<Text, Sold> = Map(),
  cut_off: List<Text> = [],                 // the receipts of sales that have no END
  returned: Map<Text, List<Unit>> = Map(),  // by receipt
  refunds: Map<Text, (Int, Int)> = Map(),   // each RETURN line's net and tax
}

fn dollars(cents: Int) -> Text { "{cents / 100}.{(cents % 100).zero_pad(2)}" }

// Every clock is hopelessly wrong.
fn Store.log(edit self, till: Int, event: Str, cash: Int = 0) {
  @tills[till].lines += 1
  @tills[till].cash += cash
  hour = @rng.below(24)
  @lines.push("2027-01-08T{hour.zero_pad(2)}:00:00 R{till} {@tills[till].lines} {event}")
}

fn Store.start(edit self, till: Int, event: Str) {
  @log(till, event)
  @tills[till].transaction = "R{till}#{@tills[till].lines}"
}

fn Store.act(edit self, till: Int, action: Action) {
  if action is :practice {
    for event in ["BEGIN", "SCAN gum 1.25", "PAY cash 1.25", "END"] {
      @log(till, "TRAINING {event}")
    }
  } else if action is :drop {
    @log(till, "DROP 2.00", -200)
  } else if action is :take_back {
    if not @sold.is_empty() { @take_back(till) }
  } else if @tills[till].cart.take() is some(cart) {
    next = @serve(till, cart, action)
    @tills[till].cart = next
  } else if action is :resume and not @suspended.is_empty() {
    (id, cart) = @suspended.remove(@rng.below(@suspended.size))
    @start(till, "RESUME {id}")
    @tills[till].cart = cart
  } else if action is :post_void and not @sold.is_empty() {
    id = @sold.keys()[@rng.below(@sold.size)]
    if @returned.has(id) { return }
    total = (@sold.swap_remove(id) else panic("it's a key")).total
    @log(till, "POSTVOID {id} cash {dollars(total)}", -total)
    @cut_off.retain(each => each != id)
  } else if action is :recall and not @cut_off.is_empty() {
    @recall(till)
  } else if action is :scan {
    @start(till, "BEGIN")
    @tills[till].cart = Cart {}
  }
}

// A customer brings a unit back, even in the middle of another's basket.
fn Store.take_back(edit self, till: Int) {
  id = @sold.keys()[@rng.below(@sold.size)]
  gone = copy @returned.get_or_insert(id, [])
  left = @sold[id].units().filter(unit => not gone.has(unit))
  if left.is_empty() { return }
  unit = left[@rng.below(left.size)]
  net = @sold[id].paid_for(unit)
  tax = if unit.product is :soap { net * 7 / 100 } else { 0 }
  @log(till, "RETURN {id} {unit.product} {dollars(tax)} cash {dollars(net + tax)}", -net - tax)
  @returned[id].push(unit)
  @refunds["R{till}#{@tills[till].lines}"] = (net, tax)
}

// A cashier brings back a basket that's been paid for, and the register restarts again.
fn Store.recall(edit self, till: Int) {
  id = @cut_off.remove(@rng.below(@cut_off.size))
  @start(till, "RESUME {id}")
  if @rng.below(2) == 0 {
    @log(till, "SUSPEND")
    @start(till, "RESUME {@tills[till].transaction}")
  }

  @log(till, "RESTART")
  sold = @sold.swap_remove(id) else panic("it was sold")
  @sold[@tills[till].transaction] = sold
  if @returned.swap_remove(id) is some(units) { @returned[@tills[till].transaction] = units }
  @cut_off.push(@tills[till].transaction)
}

// Returns the cart if it's still at the till.
fn Store.serve(edit self, till: Int, take cart: Cart, action: Action) -> Cart? {
  match action {
    :scan | :scan_soap => {
      product = if action is :scan_soap { Product.soap } else { Product.all[@rng.below(3)] }
      cart.products.push(product)
      @log(till, "SCAN {product} {dollars(product.cents)}")
      @reprice(till, cart)
    }
    :void => if not cart.products.is_empty() {
      product = cart.products.remove(@rng.below(cart.products.size))
      @log(till, "VOID {product} {dollars(product.cents)}")
      @reprice(till, cart)
    }
    :coupon => {
      @log(till, if cart.has_coupon { "VOIDCOUPON C" } else { "COUPON C 0.50 pills" })
      cart.has_coupon = not cart.has_coupon
    }
    :deposit => if cart.total() > cart.cash_paid + 100 {
      @log(till, "PAY cash 1.00", 100)
      cart.cash_paid += 100
      cart.paid_at = till
    }
    :suspend | :restart_and_keep => {
      @log(till, if action is :suspend { "SUSPEND" } else { "RESTART" })
      @suspended.push((@tills[till].transaction, cart))
      return none
    }
    :finish | :pay_and_restart => if not cart.products.is_empty() {
      @sell(till, cart, is_cut_off: action is :pay_and_restart)
      return none
    }
    :cancel => {
      @log(till, "CANCEL cash {dollars(cart.cash_paid)}", -cart.cash_paid)
      return none
    }
    :restart => {
      @log(till, "RESTART")
      id = copy @tills[till].transaction
      if cart.cash_paid > 0 {
        @log(till, "POSTVOID {id} cash {dollars(cart.cash_paid)}", -cart.cash_paid)
      }

      return none
    }
    :resume | :recall | :post_void | :take_back | :practice | :drop => {}
  }

  cart
}

fn Store.reprice(edit self, till: Int, cart: Cart) {
  pairs = cart.units(:soap) / 2
  @log(till, "OFFER PAIR {dollars(pairs * 101)}{" soap soap".repeat(pairs)}")
  @log(till, "TAX {dollars(cart.tax())}")
}

fn Store.sell(edit self, till: Int, cart: Cart, is_cut_off: Bool) {
  due = cart.total() - cart.cash_paid
  var register = till
  if due <= 0 and (not is_cut_off or @rng.below(2) == 0) {
    register = cart.paid_at else panic("a cart with something in it isn't free")
    @log(till, "CHANGE {dollars(-due)}", due)
  } else if due > 0 and @rng.below(2) == 0 {
    @log(till, "PAY card {dollars(due)}")
  } else {
    handed = max(due, 1).round_up(500)
    @log(till, "PAY cash {dollars(handed)}", handed)
    @log(till, "CHANGE {dollars(handed - due)}", due - handed)
  }

  @log(till, if is_cut_off { "RESTART" } else { "END" })
  if is_cut_off { @cut_off.push(@tills[till].transaction) }
  products = Product.all.map(product => (cart.units(product), cart.cost(product)))
  @sold[@tills[till].transaction] = Sold { register: "R{register}", total: cart.total(), products }
}

fn play(seed: u64, actions: Int) -> Store {
  var store = Store { rng: random.new(seed) }
  for till in 0..3 { store.log(till, "OPEN 100.00", 10_000) }
  for _ in 0..actions {
    till = store.rng.below(3)
    action = if store.rng.below(3) == 0 {
      Action.scan
    } else {
      Action.all[store.rng.below(Action.all.size)]
    }

    store.act(till, action)
  }

  // At closing time, every basket that's left is canceled.
  for till in 0..3 { store.act(till, :cancel) }
  while not store.suspended.is_empty() {
    store.act(0, :resume)
    store.act(0, :cancel)
  }

  store.rng.shuffle(edit store.lines)
  store
}

test "the books say what the store really sold, and what's really in its drawers" (seed: u64) {
  store = play(seed, 300)
  books = books_of(store.lines.join("\n"))

  expect not books.has_problems()
  expect books.drawers.map(drawer => drawer.expected().units) == store.tills.map(till => till.cash)
  expect Map.of(books.returns, made => ("{made.line.id}", (made.net.units, made.tax.units)))
    == store.refunds
  expect books.sales.size == store.sold.size
  for sale in books.sales {
    products = Product.all.map(product => {
      units = sale.items.filter(priced => priced.item.code == product.name)
      (Int(units.size), units.sum(priced => priced.net.units))
    })

    expect store.sold.get("{sale.receipt.id}")
      == Sold { register: sale.register, total: sale.total.units, products }
  }
}
