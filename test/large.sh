#!/bin/sh
# Runs the built program on a year of a busy store, and on baskets of absurd size.
set -eu

expect_line() { grep -qxF -- "$1" out || { echo "expected '$1', but got: $(tail -n 3 out)"; exit 1; }; }

# Each awk program writes a register's lines with `put`.
put='function put(register, event) { print "2027-01-08T09:00:00", register, ++last[register], event }'

# 200,000 sales in 2.2 million lines. Each is suspended, and resumed at the next register.
awk "$put"'
BEGIN {
  for (r = 0; r < 4; r++) put("R" r, "OPEN 100.00")
  for (sale = 0; sale < 200000; sale++) {
    from = "R" (sale % 4); to = "R" ((sale + 1) % 4)
    put(from, "BEGIN"); id = from "#" last[from]
    put(from, "SCAN 1001 3.00 Soap"); put(from, "SCAN 1002 2.00 Gum"); put(from, "SCAN 1002 2.00 Gum")
    put(from, "OFFER X 1.00 1001 1002"); put(from, "SUSPEND")
    put(to, "RESUME " id); put(to, "VOID 1002 2.00")
    put(to, "PAY cash 5.00"); put(to, "CHANGE 1.00"); put(to, "END")
  }
}' > year.log
"$PROGRAM" year.log > out
expect_line '200,000 sales, 800000.00 in all'
test "$(grep -c '^R[0-3]#1 .* 200100.00 ' out)" = 4

# The same year, with carriage returns alone.
tr '\n' '\r' < year.log | "$PROGRAM" /dev/stdin | cmp - out

# The same year, with each kind of ending in turn.
awk '{ printf "%s%s", $0, (NR % 3 == 0 ? "\n" : NR % 3 == 1 ? "\r\n" : "\r") }' year.log |
  "$PROGRAM" /dev/stdin | cmp - out

# The same year, with a return from every tenth sale, and a second try at every hundredth.
awk "$put"'
$4 == "RESUME" && ++sales % 10 == 0 {
  put("R9", "RETURN " $5 " 1001 0.00 card 2.40")
  if (sales % 100 == 0) put("R9", "RETURN " $2 "#" $3 " 1001 0.00 card 2.40")
}' year.log > returns.log
code=0
"$PROGRAM" year.log returns.log > out 2> err || code=$?
test "$code" = 1
expect_line '20,000 returns, 48000.00 in all'
expect_line '752000.00 net of returns'
test "$(grep -c '^problem: .* has no 1001 left$' out)" = 2000

# One basket with 10,000 items on one offer, which is suspended after each of them.
awk "$put"'
BEGIN {
  put("R1", "BEGIN"); id = 1
  for (item = 0; item < 10000; item++) {
    put("R1", "SCAN 1001 2.00"); put("R1", "SUSPEND"); put("R1", "RESUME R1#" id)
    id = last["R1"]; codes = codes " 1001"
  }
  put("R1", "OFFER X 3333.33" codes); put("R1", "PAY card 16666.67"); put("R1", "END")
}' > basket.log
"$PROGRAM" basket.log > out
expect_line '1 sale, 16666.67 in all'

# All of it comes back. Its units' nets are 1.66 and 1.67.
awk "$put"'
BEGIN {
  for (item = 0; item < 10000; item++) {
    put("R2", "RETURN R1#1 1001 0.00 card " (item < 6667 ? "1.67" : "1.66"))
  }
}' > returns.log
"$PROGRAM" basket.log returns.log > out
expect_line '10,000 returns, 16666.67 in all'

# The same, with each refund a cent or two short, so that no unit fits exactly.
sed 's/card 1\.6[67]$/card 1.65/' returns.log > short.log
"$PROGRAM" basket.log short.log > out
expect_line '10,000 returns, 16500.00 in all'
test "$(grep -c ' -0.01  rounding$' out)" = 3333
test "$(grep -c ' -0.02  rounding$' out)" = 6667

# Two offers on 2,000 units each, where the first has to move off every unit that they share.
awk "$put"'
BEGIN {
  put("R1", "BEGIN")
  for (item = 0; item < 1000; item++) {
    put("R1", "SCAN A 2.00"); put("R1", "SCAN B 2.00"); put("R1", "SCAN C 1.00")
    first = first " A B"; second = second " B C"
  }
  put("R1", "OFFER X 1500.00" first); put("R1", "OFFER Y 3000.00" second)
  put("R1", "PAY card 500.00"); put("R1", "END")
}' > overlap.log
"$PROGRAM" overlap.log > out
expect_line '1 sale, 500.00 in all'

# 2,000 coupons that are each a cent more than a unit.
awk "$put"'
BEGIN {
  put("R1", "BEGIN"); put("R1", "SCAN B 25.00")
  for (item = 0; item < 2000; item++) { put("R1", "SCAN A 0.99"); put("R1", "COUPON M 1.00 A") }
  put("R1", "PAY card 5.00"); put("R1", "END")
}' > overage.log
"$PROGRAM" overage.log > out
expect_line '1 sale, 5.00 in all'
test "$(grep -cxF 'note: R1#1: coupon M has 0.01 of overage' out)" = 2000

# 10,000 items, and as many stray coupons, which the register took off.
awk "$put"'
BEGIN {
  put("R1", "BEGIN")
  for (item = 0; item < 10000; item++) { put("R1", "SCAN B 2.00"); put("R1", "COUPON M 1.00 A") }
  put("R1", "PAY card 10000.00"); put("R1", "END")
}' > strays.log
"$PROGRAM" strays.log > out
expect_line '1 sale, 10000.00 in all'
test "$(grep -cxF 'note: R1#1: coupon M has 1.00 of overage' out)" = 10000

# A paid basket that's resumed and cut off 100,000 times, and then canceled with no refund.
awk "$put"'
BEGIN {
  put("R1", "BEGIN"); put("R1", "SCAN A 5.00"); put("R1", "PAY card 5.00")
  for (again = 0; again < 100000; again++) { put("R1", "RESTART"); put("R1", "RESUME R1#1") }
  put("R1", "CANCEL")
}' > restarts.log
code=0
"$PROGRAM" restarts.log > out 2> err || code=$?
test "$code" = 1
expect_line '0 sales, 0.00 in all'
expect_line 'problem: R1#1: 5.00 was taken that belongs to no sale'
