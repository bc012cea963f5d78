// Amounts of money, and the ways to pay them.

pub type Usd = Decimal(2)

// An amount on a journal line. It would take billions of the largest to overflow a total.
pub type Amount = Usd where 0 <= it <= 9_999_999.99

pub type Tender = cash | card | gift | check | other

pub data Payment { tender: Tender, amount: Amount }

pub fn total(payments: [Payment]) -> Usd { payments.sum(payment => Usd(payment.amount)) }

// Accepts only the spelling 12.50, so that a line cut short isn't read as a different amount.
pub fn parse_amount(word: Str) -> Amount? {
  amount = try Usd.read(word)
  if amount.text() != word { return none }
  Amount.of(amount)
}

test parse_amount {
  "0.00"        => 0.00
  "12.50"       => 12.50
  "9999999.99"  => 9_999_999.99
  "10000000.00" => none
  "12.5"        => none
  "12"          => none
  "-1.00"       => none
  "1e2"         => none
  ""            => none
}
