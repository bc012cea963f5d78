// How the command shows discounts, their overage and stray coupons.
import server/scenarios
import /src/helpers { journal }
import ./machine { clean, run_on, with_problems }

test "an offer makes room for a later one that shares an item" with scenarios {
  r1 = journal(
    "R1",
    "BEGIN; SCAN A 5.00; SCAN B 5.00; SCAN C 1.00; OFFER X 5.00 A B; OFFER Y 4.00 B C;"
      + "PAY card 2.00; END",
    tick: 0,
  )
  expect run_on([r1]) == clean("""
    Sale R1#1 at R1, 2027-01-08T09:00:00
          2.00  A (5.00 - 3.00 offer X)
          0.00  B (5.00 - 2.00 offer X - 3.00 offer Y)
          0.00  C (1.00 - 1.00 offer Y)
          2.00  total
          2.00  paid by card

    1 sale, 2.00 in all

    """)
}

test "an offer on the whole basket goes last when the discounts are spread afresh" with scenarios {
  r1 = journal(
    "R1",
    "BEGIN; SCAN A 3.00; SCAN A 3.00; SCAN B 10.00; COUPON M 1.00 A; COUPON M 1.00 A;"
      + "COUPON N 3.00 A; OFFER W 5.50; PAY card 5.50; END",
  )
  expect run_on([r1]) == clean("""
    Sale R1#1 at R1, 2027-01-08T09:00:09
          0.00  A (3.00 - 3.00 coupon N)
          0.50  A (3.00 - 1.00 coupon M - 1.00 coupon M - 0.50 offer W)
          5.00  B (10.00 - 5.00 offer W)
          5.50  total
          5.50  paid by card

    1 sale, 5.50 in all

    """)
}

test "a coupon that's worth more than its item leaves overage, and the sale counts" with scenarios {
  r1 = journal(
    "R1",
    "BEGIN; SCAN A 0.99 Floss; SCAN B 25.00 Razor; COUPON M 1.00 A; PAY card 24.99; END",
  )
  expect run_on([r1]) == clean("""
    Sale R1#1 at R1, 2027-01-08T09:00:05
          0.00  A Floss (0.99 - 0.99 coupon M)
         25.00  B Razor
         -0.01  overage on coupon M
         24.99  total
         24.99  paid by card

    1 sale, 24.99 in all

    note: R1#1: coupon M has 0.01 of overage

    """)
}

test "the JSON lists every sale's overage" with scenarios {
  r1 = journal(
    "R1",
    "BEGIN; SCAN A 0.99 Floss; COUPON M 1.00 A; TAX 0.08; PAY card 0.07; END;"
      + "BEGIN; SCAN B 2.00 Soap; PAY card 2.00; END",
  )
  expect run_on([r1], "--json") == clean(
    `{"sales":[{"receipt":"R1#1","register":"R1","time":"2027-01-08T09:00:05","items":[`
      + `{"code":"A","description":"Floss","price":0.99,"discounts":[`
      + `{"kind":"coupon","code":"M","amount":0.99}],"net":0.00}],`
      + `"overage":[{"kind":"coupon","code":"M","amount":0.01}],"tax":0.08,"total":0.07,`
      + `"payments":[{"register":"R1","tender":"card","amount":0.07}],"change":0.00},`
      + `{"receipt":"R1#7","register":"R1","time":"2027-01-08T09:00:09","items":[`
      + `{"code":"B","description":"Soap","price":2.00,"discounts":[],"net":2.00}],`
      + `"overage":[],"tax":0.00,"total":2.00,`
      + `"payments":[{"register":"R1","tender":"card","amount":2.00}],"change":0.00}],`
      + `"sales_total":2.07,"returns":[],"returns_total":0.00,"net_total":2.07,`
      + `"drawers":[],"findings":[`
      + `{"severity":"note","place":"R1#1","message":"coupon M has 0.01 of overage"}]}`
      + "\n"
  )
}

test "overage is shown and noted in the order of spreading" with scenarios {
  r1 = journal(
    "R1",
    "BEGIN; SCAN A 0.99; SCAN B 0.99; SCAN C 5.00; OFFER BOGO 0.99 A B; COUPON M 1.00 A;"
      + "COUPON N 0.50 B; TAX 0.30; PAY card 4.79; END",
  )
  expect run_on([r1]) == clean("""
    Sale R1#1 at R1, 2027-01-08T09:00:09
          0.00  A (0.99 - 0.99 coupon M)
          0.00  B (0.99 - 0.50 coupon N - 0.49 offer BOGO)
          5.00  C
         -0.01  overage on coupon M
         -0.50  overage on offer BOGO
          0.30  tax
          4.79  total
          4.79  paid by card

    1 sale, 4.79 in all

    note: R1#1: coupon M has 0.01 of overage
    note: R1#1: offer BOGO has 0.50 of overage

    """)
}

test "a basket with overage still has to balance, at 0.00 or more" with scenarios {
  r1 = journal(
    "R1",
    "OPEN 100.00; BEGIN; SCAN A 0.99; COUPON M 1.00 A; CHANGE 0.01; END;"
      + "BEGIN; SCAN A 0.99; SCAN B 25.00; COUPON M 1.00 A; PAY card 25.00; END",
  )
  expect run_on([r1]) == with_problems("""
    0 sales, 0.00 in all

    Drawer  Opened               Closed  Expected  Counted  Over
    R1#1    2027-01-08T09:00:00  -          99.99        -     -

    problem: R1#2: no sale: discount M is worth more than its items
    problem: R1#2: 0.01 too much was handed back
    problem: R1#7: no sale: it comes to 24.99, but 25.00 was paid
    problem: R1#7: 25.00 was taken that belongs to no sale

    """)
}

test "a coupon that was taken off for an absent item is overage, after any other" with scenarios {
  r1 = journal(
    "R1",
    "BEGIN; SCAN A 5.00; SCAN B 25.00; COUPON M 1.00 A; VOID A 5.00; PAY card 24.00; END;"
      + "RETURN R1#1 B 0.00 card 24.00",
    tick: 0,
  )
  r2 = journal(
    "R2",
    "BEGIN; SCAN A 0.99; SCAN B 25.00; COUPON Q 2.00 Y Z; COUPON P 0.50 Z; OFFER X 3.00 Z;"
      + "COUPON M 1.00 A; TAX 1.50; PAY card 23.99; END",
    tick: 0,
  )
  expect run_on([r1, r2]) == clean("""
    Sale R1#1 at R1, 2027-01-08T09:00:00
         25.00  B
         -1.00  overage on coupon M
         24.00  total
         24.00  paid by card

    Sale R2#1 at R2, 2027-01-08T09:00:00
          0.00  A (0.99 - 0.99 coupon M)
         25.00  B
         -0.01  overage on coupon M
         -2.00  overage on coupon Q
         -0.50  overage on coupon P
          1.50  tax
         23.99  total
         23.99  paid by card

    2 sales, 47.99 in all

    Return R1#8 at R1, 2027-01-08T09:00:00, from sale R1#1
         25.00  B
         -1.00  overage
         24.00  total
         24.00  refunded by card

    1 return, 24.00 in all
    23.99 net of returns

    note: R1#1: coupon M has 1.00 of overage
    note: R2#1: coupon M has 0.01 of overage
    note: R2#1: coupon Q has 2.00 of overage
    note: R2#1: coupon P has 0.50 of overage

    """)
}

test "the JSON lists a stray coupon as overage" with scenarios {
  r1 = journal("R1", "BEGIN; SCAN B 25.00; COUPON M 1.00 A; PAY card 24.00; END")
  expect run_on([r1], "--json") == clean(
    `{"sales":[{"receipt":"R1#1","register":"R1","time":"2027-01-08T09:00:04","items":[`
      + `{"code":"B","description":"","price":25.00,"discounts":[],"net":25.00}],`
      + `"overage":[{"kind":"coupon","code":"M","amount":1.00}],"tax":0.00,"total":24.00,`
      + `"payments":[{"register":"R1","tender":"card","amount":24.00}],"change":0.00}],`
      + `"sales_total":24.00,"returns":[],"returns_total":0.00,"net_total":24.00,"drawers":[],`
      + `"findings":[{"severity":"note","place":"R1#1","message":"coupon M has 1.00 of overage"}]}`
      + "\n"
  )
}

test "a stray coupon lapses if it wasn't taken off, and an offer for an absent item always does"
    with scenarios {
  r1 = journal("R1", "BEGIN; SCAN B 25.00; COUPON M 1.00 A; PAY card 25.00; END", tick: 0)
  r2 = journal(
    "R2",
    "BEGIN; SCAN B 25.00; COUPON M 1.00 A; COUPON N 2.00 A; PAY card 24.00; END",
    tick: 0,
  )
  r3 = journal("R3", "BEGIN; SCAN B 25.00; OFFER X 1.00 A; PAY card 24.00; END", tick: 0)
  expect run_on([r1, r2, r3]) == with_problems("""
    Sale R1#1 at R1, 2027-01-08T09:00:00
         25.00  B
         25.00  total
         25.00  paid by card

    1 sale, 25.00 in all

    problem: R2#1: no sale: it comes to 25.00, but 24.00 was paid
    problem: R2#1: 24.00 was taken that belongs to no sale
    problem: R3#1: no sale: it comes to 25.00, but 24.00 was paid
    problem: R3#1: 24.00 was taken that belongs to no sale

    """)
}
