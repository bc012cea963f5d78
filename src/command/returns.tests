// How the command shows returns, and what it reports of them.
import server/scenarios
import /src/helpers { journal }
import ./machine { clean, run_on, with_problems }

test "a return may name the transaction that began its sale, and names the receipt" with scenarios {
  r1 = journal(
    "R1",
    "08:00:00 OPEN 100.00;"
      + "09:00:00 BEGIN; SCAN A 5.99 Shampoo; SCAN B 4.49 Conditioner;"
      + "OFFER HAIR 2.00 A B; SUSPEND;"
      + "10:00:00 RETURN R1#2 A 0.34 cash 5.19;"
      + "17:00:00 CLOSE 94.81",
  )
  r2 = journal(
    "R2",
    "08:00:00 OPEN 100.00; 09:05:00 RESUME R1#2; TAX 0.59; PAY cash 10.00; CHANGE 0.93; END;"
      + "17:00:00 CLOSE 109.07",
  )
  expect run_on([r1, r2]) == clean("""
    Sale R2#2 at R2, 2027-01-08T09:05:04
          4.85  A Shampoo (5.99 - 1.14 offer HAIR)
          3.63  B Conditioner (4.49 - 0.86 offer HAIR)
          0.59  tax
          9.07  total
         10.00  paid by cash
          0.93  change

    1 sale, 9.07 in all

    Return R1#7 at R1, 2027-01-08T10:00:00, from sale R2#2
          4.85  A Shampoo
          0.34  tax
          5.19  total
          5.19  refunded by cash

    1 return, 5.19 in all
    3.88 net of returns

    Drawer  Opened               Closed               Expected  Counted  Over
    R1#1    2027-01-08T08:00:00  2027-01-08T17:00:00     94.81    94.81  0.00
    R2#1    2027-01-08T08:00:00  2027-01-08T17:00:00    109.07   109.07  0.00

    """)
}

test "a wrong refund and a second return of one unit are problems" with scenarios {
  r1 = journal(
    "R1",
    "BEGIN; SCAN A 5.99 Shampoo; SCAN B 4.49 Conditioner; OFFER HAIR 2.00 A B;"
      + "PAY card 8.48; END;"
      + "11:00:00 RETURN R1#1 A 0.00 card 4.85;"
      + "12:00:00 RETURN R1#1 B 0.00 card 3.13",
  )
  r2 = journal("R2", "10:00:00 RETURN R1#1 A 0.00 gift 5.99")
  expect run_on([r1, r2]) == with_problems("""
    Sale R1#1 at R1, 2027-01-08T09:00:05
          4.85  A Shampoo (5.99 - 1.14 offer HAIR)
          3.63  B Conditioner (4.49 - 0.86 offer HAIR)
          8.48  total
          8.48  paid by card

    1 sale, 8.48 in all

    Return R2#1 at R2, 2027-01-08T10:00:00, from sale R1#1
          4.85  A Shampoo
          4.85  total
          5.99  refunded by gift

    Return R1#8 at R1, 2027-01-08T12:00:00, from sale R1#1
          3.63  B Conditioner
          3.63  total
          3.13  refunded by card

    2 returns, 8.48 in all
    0.00 net of returns

    problem: R1#7: no return: sale R1#1 has no A left
    problem: R1#7: 4.85 too much was handed back
    problem: R1#8: 0.50 too little was handed back
    problem: R2#1: 1.14 too much was handed back

    """)
}

test "the refund says which unit came back, and tax is cut to what's left" with scenarios {
  r1 = journal(
    "R1",
    "BEGIN; SCAN A 3.00 Red; SCAN A 3.00 Green; SCAN A 4.00 Blue; SCAN A 4.00 Gray;"
      + "COUPON M 2.00 A; TAX 0.50; PAY card 12.50; END;"
      + "10:00:00 RETURN R1#1 A 0.20 card 3.20;"
      + "RETURN R1#1 A 0.40 card 5.00;"
      + "RETURN R1#1 A 0.00 card 2.00",
  )
  expect run_on([r1]) == with_problems("""
    Sale R1#1 at R1, 2027-01-08T09:00:08
          3.00  A Red
          3.00  A Green
          2.00  A Blue (4.00 - 2.00 coupon M)
          4.00  A Gray
          0.50  tax
         12.50  total
         12.50  paid by card

    1 sale, 12.50 in all

    Return R1#10 at R1, 2027-01-08T10:00:00, from sale R1#1
          3.00  A Red
          0.20  tax
          3.20  total
          3.20  refunded by card

    Return R1#11 at R1, 2027-01-08T10:00:01, from sale R1#1
          4.00  A Gray
          0.30  tax
          4.30  total
          5.00  refunded by card

    Return R1#12 at R1, 2027-01-08T10:00:02, from sale R1#1
          2.00  A Blue
          2.00  total
          2.00  refunded by card

    3 returns, 9.50 in all
    3.00 net of returns

    problem: R1#11: 0.70 too much was handed back

    """)
}

test "a sale's overage comes off the return that would go past its total" with scenarios {
  r1 = journal(
    "R1",
    "BEGIN; SCAN A 0.50 Gum; SCAN B 6.00 Razor; SCAN C 2.00 Soap; COUPON M 1.00 A; TAX 0.40;"
      + "PAY card 7.90; END;"
      + "10:00:00 RETURN R1#1 B 0.30 card 6.30;"
      + "RETURN R1#1 C 0.10 card 1.60;"
      + "RETURN R1#1 A 0.00",
  )
  expect run_on([r1]) == clean("""
    Sale R1#1 at R1, 2027-01-08T09:00:07
          0.00  A Gum (0.50 - 0.50 coupon M)
          6.00  B Razor
          2.00  C Soap
         -0.50  overage on coupon M
          0.40  tax
          7.90  total
          7.90  paid by card

    1 sale, 7.90 in all

    Return R1#9 at R1, 2027-01-08T10:00:00, from sale R1#1
          6.00  B Razor
          0.30  tax
          6.30  total
          6.30  refunded by card

    Return R1#10 at R1, 2027-01-08T10:00:01, from sale R1#1
          2.00  C Soap
         -0.50  overage
          0.10  tax
          1.60  total
          1.60  refunded by card

    Return R1#11 at R1, 2027-01-08T10:00:02, from sale R1#1
          0.00  A Gum
          0.00  total

    3 returns, 7.90 in all
    0.00 net of returns

    note: R1#1: coupon M has 0.50 of overage

    """)
}

test "nothing comes back from a canceled or training sale, or that was voided" with scenarios {
  r1 = journal(
    "R1",
    "08:00:00 OPEN 100.00; 09:00:00 BEGIN; SCAN A 4.00; PAY cash 4.00; END;"
      + "POSTVOID R1#2 cash 4.00;"
      + "09:30:00 TRAINING BEGIN; TRAINING SCAN A 9.00; TRAINING PAY cash 9.00; TRAINING END;"
      + "09:40:00 BEGIN; SCAN A 2.00; SCAN B 1.00; VOID B 1.00; PAY cash 2.00; END;"
      + "10:00:00 RETURN R1#2 A 0.00 cash 4.00;"
      + "RETURN R1#7 A 0.00 cash 9.00;"
      + "RETURN R1#11 B 0.00;"
      + "TRAINING RETURN R1#11 A 0.00 cash 2.00;"
      + "17:00:00 CLOSE 89.00",
  )
  expect run_on([r1]) == with_problems("""
    Sale R1#11 at R1, 2027-01-08T09:40:05
          2.00  A
          2.00  total
          2.00  paid by cash

    1 sale, 2.00 in all

    Drawer  Opened               Closed               Expected  Counted  Over
    R1#1    2027-01-08T08:00:00  2027-01-08T17:00:00     89.00    89.00  0.00

    note: R1#2: no sale: it was canceled afterward
    problem: R1#17: no return: R1#2 is no sale
    problem: R1#17: 4.00 too much was handed back
    problem: R1#18: no return: R1#7 is no sale
    problem: R1#18: 9.00 too much was handed back
    problem: R1#19: no return: sale R1#11 has no B left

    """)
}

test "a return inside another basket leaves that basket alone" with scenarios {
  r1 = journal("R1", "BEGIN; SCAN A 4.00 Soap; SCAN B 1.00 Gum; PAY card 5.00; RESTART")
  r2 = journal(
    "R2",
    "08:55:00 BEGIN; SCAN C 6.00 Lotion;"
      + "RETURN R1#1 A 0.00 gift 4.00; PAY gift 4.00; PAY card 2.00; END",
  )
  expect run_on([r1, r2]) == clean("""
    Sale R2#1 at R2, 2027-01-08T08:55:05
          6.00  C Lotion
          6.00  total
          4.00  paid by gift
          2.00  paid by card

    Sale R1#1 at R1, 2027-01-08T09:00:03
          4.00  A Soap
          1.00  B Gum
          5.00  total
          5.00  paid by card

    2 sales, 11.00 in all

    Return R2#3 at R2, 2027-01-08T08:55:02, from sale R1#1
          4.00  A Soap
          4.00  total
          4.00  refunded by gift

    1 return, 4.00 in all
    7.00 net of returns

    note: R1#1: counted as a sale: a restart cut the basket off after it was paid in full

    """)
}

test "a return from an older sale counts unchecked, and the net may be negative" with scenarios {
  r1 = journal(
    "R1",
    "10:00:00 RETURN R1#199 A 0.35 card 5.35;"
      + "RETURN R3#40 B 0.50 card 0.30;"
      + "RETURN R1#900 A 0.00 card 2.00",
    first_number: 200,
  )
  expect run_on([r1]) == with_problems("""
    0 sales, 0.00 in all

    Return R1#200 at R1, 2027-01-08T10:00:00, from sale R1#199
          5.00  A
          0.35  tax
          5.35  total
          5.35  refunded by card

    Return R1#201 at R1, 2027-01-08T10:00:01, from sale R3#40
          0.00  B
          0.30  tax
          0.30  total
          0.30  refunded by card

    2 returns, 5.65 in all
    -5.65 net of returns

    note: R1#200: return not checked: R1#199 is older than these journals
    note: R1#201: return not checked: R3#40 is older than these journals
    problem: R1#202: no return: R1#900 is no sale
    problem: R1#202: 2.00 too much was handed back

    """)
}

test "the JSON has each return, checked or not, and the net total" with scenarios {
  r1 = journal(
    "R1",
    "08:00:00 OPEN 100.00;"
      + "09:00:00 BEGIN; SCAN A 0.99 Floss; SCAN B 25.00 Razor; COUPON M 1.00 A; TAX 1.50;"
      + "PAY card 26.49; END;"
      + "10:00:00 RETURN R1#51 B 1.50 card 20.00 cash 6.49;"
      + "11:00:00 RETURN R1#12 C 0.20 cash 3.20",
    first_number: 50,
  )
  expect run_on([r1], "--json") == clean(
    `{"sales":[{"receipt":"R1#51","register":"R1","time":"2027-01-08T09:00:06",`
      + `"items":[{"code":"A","description":"Floss","price":0.99,`
      + `"discounts":[{"kind":"coupon","code":"M","amount":0.99}],"net":0.00},{"code":"B",`
      + `"description":"Razor","price":25.00,"discounts":[],"net":25.00}],`
      + `"overage":[{"kind":"coupon","code":"M","amount":0.01}],"tax":1.50,"total":26.49,`
      + `"payments":[{"register":"R1","tender":"card","amount":26.49}],"change":0.00}],`
      + `"sales_total":26.49,"returns":[{"line":"R1#58","register":"R1",`
      + `"time":"2027-01-08T10:00:00","sale":"R1#51","is_checked":true,"code":"B",`
      + `"description":"Razor","net":25.00,"overage":0.01,"tax":1.50,"rounding":0.00,"total":26.49,`
      + `"refunds":[{"tender":"card","amount":20.00},{"tender":"cash",`
      + `"amount":6.49}]},{"line":"R1#59","register":"R1","time":"2027-01-08T11:00:00",`
      + `"sale":"R1#12","is_checked":false,"code":"C","description":"","net":3.00,`
      + `"overage":0.00,"tax":0.20,"rounding":0.00,"total":3.20,"refunds":[{"tender":"cash",`
      + `"amount":3.20}]}],"returns_total":29.69,"net_total":-3.20,`
      + `"drawers":[{"drawer":"R1#50","register":"R1","opened":"2027-01-08T08:00:00",`
      + `"cash":{"float":100.00,"payments":0.00,"paid_in":0.00,"change":0.00,"refunds":9.69,`
      + `"paid_out":0.00,"dropped":0.00},"expected":90.31,"has_lost_lines":false}],`
      + `"findings":[{"severity":"note","place":"R1#51",`
      + `"message":"coupon M has 0.01 of overage"},{"severity":"note","place":"R1#59",`
      + `"message":"return not checked: R1#12 is older than these journals"}]}`
      + "\n"
  )
}

test "a refund goes by our order of spreading, and its TAX is trusted" with scenarios {
  r1 = journal(
    "R1",
    "BEGIN; SCAN A 10.00; SCAN B 10.00; OFFER X 4.00 A B; COUPON M 4.00 A;"
      + "PAY card 12.00; END;"
      + "RETURN R1#1 B 0.00 card 8.00",
    tick: 0,
  )
  r2 = journal(
    "R2",
    "BEGIN; SCAN C 1.00 Milk; SCAN D 100.00 Razor; TAX 8.00; PAY card 109.00; END;"
      + "RETURN R2#1 C 8.00 card 9.00",
    tick: 0,
  )
  expect run_on([r1, r2]) == with_problems("""
    Sale R1#1 at R1, 2027-01-08T09:00:00
          4.50  A (10.00 - 4.00 coupon M - 1.50 offer X)
          7.50  B (10.00 - 2.50 offer X)
         12.00  total
         12.00  paid by card

    Sale R2#1 at R2, 2027-01-08T09:00:00
          1.00  C Milk
        100.00  D Razor
          8.00  tax
        109.00  total
        109.00  paid by card

    2 sales, 121.00 in all

    Return R1#8 at R1, 2027-01-08T09:00:00, from sale R1#1
          7.50  B
          7.50  total
          8.00  refunded by card

    Return R2#7 at R2, 2027-01-08T09:00:00, from sale R2#1
          1.00  C Milk
          8.00  tax
          9.00  total
          9.00  refunded by card

    2 returns, 16.50 in all
    104.50 net of returns

    problem: R1#8: 0.50 too much was handed back

    """)
}
