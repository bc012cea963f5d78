// One line of a register's journal, and how it's read: `TIME REGISTER NUMBER EVENT ...`.
import time
import ./money { Amount, Payment, Tender }

pub type LineNumber = Int where it >= 0

// Names one line among all of the store's journals, and is written as R1#17. A transaction goes by
// the id of its first line.
pub data LineId { register: Text, number: LineNumber }

pub LineId is Ordered

pub LineId is Shown {
  fn text(self) -> Text { "{@register}#{@number}" }
}

// What a register's clock said, as in 2027-01-08T09:30:00. It sorts as text.
pub type LocalTime = Text

pub data Entry { id: LineId, time: LocalTime, event: Event }

pub data Item { code: Text, price: Amount, description: Text }

pub type DiscountKind = offer | coupon

// `earned_by` has an item's code once for each unit. If it's empty, the whole basket earned it.
pub data Discount { kind: DiscountKind, code: Text, amount: Amount, earned_by: List<Text> }

// A change to what's in a basket, or to what it costs.
pub type Change =
  | scan(Item)
  | void(code: Text, price: Amount)
  | discount(Discount)
  | void_coupon(code: Text)
  | tax(Amount)

pub type DrawerEvent =
  | open(float: Amount)
  | paid_in(Amount)
  | paid_out(Amount)
  | drop(Amount)  // Cash is taken to the safe.
  | no_sale
  | close(counted: Amount?)

// What a RETURN line says: one unit came back from this transaction's sale, and `refunds` were
// handed back for it, with `tax` in them.
pub data ReturnSlip { transaction: LineId, code: Text, tax: Amount, refunds: List<Payment> }

pub type Event =
  | begin
  | resume(LineId)
  | ring(Change)
  | pay(Payment)
  | give_change(Amount)
  | end
  | suspend
  | cancel(refunds: List<Payment>)
  | post_void(LineId, refunds: List<Payment>)
  | take_back(Box<ReturnSlip>)  // It's boxed so as not to make every line larger.
  | restart
  | drawer(DrawerEvent)
  | training  // Anything done in training mode. It holds nothing, so nothing of it can be counted.
  | lost(Loss)  // Stands in for one or more lines that can't be used. No register writes it.

pub type Loss = missing | copies_differ

pub table BadLine | message: Str {
  too_short       | "expected a time, a register, a line number and an event"
  bad_time        | "expected a time such as 2027-01-08T09:30:00"
  bad_register    | "expected a register's name, in letters and digits"
  bad_number      | "expected a line number"
  bad_reference   | "expected a transaction such as R1#17"
  bad_event       | "the event is unknown, or has the wrong number of fields"
  bad_code        | "expected a code in printable ASCII"
  bad_amount      | "expected an amount from 0.00 to 9999999.99, with two decimal places"
  bad_tender      | "expected cash, card, gift, check or other"
  no_ending       | "this line has no ending, so it may be cut short"
}

// Only a file's last line can lack an ending.
pub fn parse(line: Str, has_ending: Bool) -> Entry {
  // A line is training just if its event begins with that word, whatever comes after it.
  claim if succeeds {
    line.word_list().size >= 4
      and (result.event is :training) == (line.word_list()[3] == "TRAINING")
  }

  words = line.words().list()
  if words.size < 4 { fail BadLine.too_short }
  time = parse_time(words[0])
  id = parse_id(words[1], words[2])
  event = parse_event(words[3..])
  if not has_ending and may_be_cut_short(event) { fail BadLine.no_ending }
  Entry { id, time, event }
}

// Whether this event could be just the start of a different one. An amount that's cut short can't
// be read, and nothing is kept of a reason or of what follows TRAINING.
fn may_be_cut_short(event: Event) -> Bool {
  match event {
    :ring(:scan(_) | :discount(_) | :void_coupon(_)) => true
    :resume(_) | :cancel(_) | :post_void(_, _) | :take_back(_) => true
    :drawer(:close(counted)) => counted is none
    :ring(:void(_, _) | :tax(_)) | :pay(_) | :give_change(_) => false
    :drawer(:open(_) | :paid_in(_) | :paid_out(_) | :drop(_) | :no_sale) => false
    :begin | :end | :suspend | :restart | :training | :lost(_) => false
  }
}

fn parse_event(words: [Str]) -> Event {
  claim (succeeds and result is :training) == (words.size > 0 and words[0] == "TRAINING")

  match words {
    ["BEGIN"] => :begin
    ["RESUME", id] => :resume(parse_reference(id))
    ["SCAN", code, price, ..] => :ring(:scan(Item {
      code: parse_code(code),
      price: parse_amount(price),
      description: words[3..].join(" "),
    }))
    ["VOID", code, price] => :ring(:void(parse_code(code), parse_amount(price)))
    ["OFFER", code, amount, ..] => parse_discount(:offer, code, amount, words[3..])
    ["COUPON", code, amount, ..] => parse_discount(:coupon, code, amount, words[3..])
    ["VOIDCOUPON", code] => :ring(:void_coupon(parse_code(code)))
    ["TAX", amount] => :ring(:tax(parse_amount(amount)))
    ["PAY", tender, amount] => :pay(parse_payment(tender, amount))
    ["CHANGE", amount] => :give_change(parse_amount(amount))
    ["END"] => :end
    ["SUSPEND"] => :suspend
    ["CANCEL", ..] => :cancel(parse_refunds(words[1..]))
    ["POSTVOID", id, ..] => :post_void(parse_reference(id), parse_refunds(words[2..]))
    ["RETURN", id, code, tax, ..] => :take_back(Box.of(ReturnSlip {
      transaction: parse_reference(id),
      code: parse_code(code),
      tax: parse_amount(tax),
      refunds: parse_refunds(words[4..]),
    }))
    ["RESTART"] => :restart
    ["OPEN", float] => :drawer(:open(parse_amount(float)))
    ["PAIDIN", amount, ..] => :drawer(:paid_in(parse_amount(amount)))
    ["PAIDOUT", amount, ..] => :drawer(:paid_out(parse_amount(amount)))
    ["DROP", amount] => :drawer(:drop(parse_amount(amount)))
    ["NOSALE"] => :drawer(:no_sale)
    ["CLOSE"] => :drawer(:close(none))
    ["CLOSE", counted] => :drawer(:close(parse_amount(counted)))
    ["TRAINING", ..] => :training
    else => fail BadLine.bad_event
  }
}

fn parse_discount(kind: DiscountKind, code: Str, amount: Str, item_codes: [Str]) -> Event {
  :ring(:discount(Discount {
    kind,
    code: parse_code(code),
    amount: parse_amount(amount),
    earned_by: item_codes.map(word => parse_code(word)),
  }))
}

fn parse_time(word: Str) -> LocalTime {
  if word.size != 19 or word.get(10) != 'T' or time.parse("{word}Z") is none {
    fail BadLine.bad_time
  }

  word
}

fn parse_id(register: Str, digits: Str) -> LineId {
  if register.is_empty() or not register.bytes.all(byte => byte.is_letter() or byte.is_digit()) {
    fail BadLine.bad_register
  }

  number = digits.parse_digits(10) else fail BadLine.bad_number
  LineId { register, number: LineNumber.of(number) else fail BadLine.bad_number }
}

fn parse_reference(word: Str) -> LineId {
  (register, some(digits)) = word.cut('#') else fail BadLine.bad_reference
  parse_id(register, digits) catch _ { fail BadLine.bad_reference }
}

fn parse_code(word: Str) -> Text {
  if not word.bytes.all(byte => byte is '!'..='~') { fail BadLine.bad_code }
  word
}

fn parse_amount(word: Str) -> Amount { money.parse_amount(word) else fail BadLine.bad_amount }

fn parse_payment(tender: Str, amount: Str) -> Payment {
  Payment {
    tender: Tender.from_name(tender) else fail BadLine.bad_tender,
    amount: parse_amount(amount),
  }
}

fn parse_refunds(words: [Str]) -> List<Payment> {
  if words.size % 2 != 0 { fail BadLine.bad_event }
  var refunds = List<Payment>()
  for at in 0..words.size by 2 { refunds.push(parse_payment(words[at], words[at + 1])) }
  refunds
}
