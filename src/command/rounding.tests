// Refunds that are a cent or two off what's due.
import server/scenarios
import /src/helpers { journal }
import ./machine { clean, run_on, with_problems }

test "a refund that's a cent off has a rounding row, and its drawer expects that cent"
    with scenarios {
  r1 = journal(
    "R1",
    "08:00:00 OPEN 100.00;"
      + "09:00:00 BEGIN; SCAN 1001 5.99 Shampoo; SCAN 1002 4.49 Conditioner;"
      + "OFFER HAIR 2.00 1001 1002; TAX 0.51; PAY cash 8.99; END;"
      + "10:00:00 RETURN R1#2 1001 0.29 cash 5.15;"
      + "17:00:00 CLOSE 103.84",
    tick: 0,
  )
  expect run_on([r1]) == clean("""
    Sale R1#2 at R1, 2027-01-08T09:00:00
          4.85  1001 Shampoo (5.99 - 1.14 offer HAIR)
          3.63  1002 Conditioner (4.49 - 0.86 offer HAIR)
          0.51  tax
          8.99  total
          8.99  paid by cash

    1 sale, 8.99 in all

    Return R1#9 at R1, 2027-01-08T10:00:00, from sale R1#2
          4.85  1001 Shampoo
          0.29  tax
          0.01  rounding
          5.15  total
          5.15  refunded by cash

    1 return, 5.15 in all
    3.84 net of returns

    Drawer  Opened               Closed               Expected  Counted  Over
    R1#1    2027-01-08T08:00:00  2027-01-08T17:00:00    103.84   103.84  0.00

    """)
}

test "a refund may be 0.02 off either way, but not 0.03" with scenarios {
  r1 = journal(
    "R1",
    "BEGIN; SCAN A 1.00 Gum; SCAN B 2.00 Soap; SCAN C 3.00 Floss; SCAN D 4.00 Comb;"
      + "SCAN E 9.00 Razor; PAY card 19.00; END;"
      + "10:00:00 RETURN R1#1 A 0.00 card 1.02;"
      + "RETURN R1#1 B 0.00 card 1.98;"
      + "RETURN R1#1 C 0.00 card 3.03;"
      + "RETURN R1#1 D 0.00 card 3.97",
    tick: 0,
  )
  expect run_on([r1]) == with_problems("""
    Sale R1#1 at R1, 2027-01-08T09:00:00
          1.00  A Gum
          2.00  B Soap
          3.00  C Floss
          4.00  D Comb
          9.00  E Razor
         19.00  total
         19.00  paid by card

    1 sale, 19.00 in all

    Return R1#9 at R1, 2027-01-08T10:00:00, from sale R1#1
          1.00  A Gum
          0.02  rounding
          1.02  total
          1.02  refunded by card

    Return R1#10 at R1, 2027-01-08T10:00:00, from sale R1#1
          2.00  B Soap
         -0.02  rounding
          1.98  total
          1.98  refunded by card

    Return R1#11 at R1, 2027-01-08T10:00:00, from sale R1#1
          3.00  C Floss
          3.00  total
          3.03  refunded by card

    Return R1#12 at R1, 2027-01-08T10:00:00, from sale R1#1
          4.00  D Comb
          4.00  total
          3.97  refunded by card

    4 returns, 10.00 in all
    9.00 net of returns

    problem: R1#11: 0.03 too much was handed back
    problem: R1#12: 0.03 too little was handed back

    """)
}

test "the unit is the nearest within 0.02, or else the highest" with scenarios {
  r1 = journal(
    "R1",
    "BEGIN; SCAN A 5.99 Red; SCAN A 4.97 Green; SCAN A 5.00 Blue; SCAN B 2.00 Small;"
      + "SCAN B 2.02 Large; SCAN B 3.00 Giant; PAY card 22.98; END;"
      + "10:00:00 RETURN R1#1 A 0.00 card 4.99;"
      + "RETURN R1#1 B 0.00 card 2.01;"
      + "RETURN R1#1 A 0.00 card 4.94",
    tick: 0,
  )
  expect run_on([r1]) == with_problems("""
    Sale R1#1 at R1, 2027-01-08T09:00:00
          5.99  A Red
          4.97  A Green
          5.00  A Blue
          2.00  B Small
          2.02  B Large
          3.00  B Giant
         22.98  total
         22.98  paid by card

    1 sale, 22.98 in all

    Return R1#10 at R1, 2027-01-08T10:00:00, from sale R1#1
          5.00  A Blue
         -0.01  rounding
          4.99  total
          4.99  refunded by card

    Return R1#11 at R1, 2027-01-08T10:00:00, from sale R1#1
          2.00  B Small
          0.01  rounding
          2.01  total
          2.01  refunded by card

    Return R1#12 at R1, 2027-01-08T10:00:00, from sale R1#1
          5.99  A Red
          5.99  total
          4.94  refunded by card

    3 returns, 12.99 in all
    9.99 net of returns

    problem: R1#12: 1.05 too little was handed back

    """)
}

test "a whole sale comes back with its odd cent on another item" with scenarios {
  r1 = journal(
    "R1",
    "BEGIN; SCAN A 1.00 Gum; SCAN B 1.00 Mints; SCAN C 1.00 Candy; OFFER X 1.00 A B C;"
      + "PAY card 2.00; END",
    tick: 0,
  )
    + journal(
      "R2",
      "10:00:00 RETURN R1#1 C 0.00 card 0.66;"
        + "RETURN R1#1 B 0.00 card 0.67;"
        + "RETURN R1#1 A 0.00 card 0.67",
      tick: 0,
    )
  expect run_on([r1]) == clean("""
    Sale R1#1 at R1, 2027-01-08T09:00:00
          0.66  A Gum (1.00 - 0.34 offer X)
          0.67  B Mints (1.00 - 0.33 offer X)
          0.67  C Candy (1.00 - 0.33 offer X)
          2.00  total
          2.00  paid by card

    1 sale, 2.00 in all

    Return R2#1 at R2, 2027-01-08T10:00:00, from sale R1#1
          0.67  C Candy
         -0.01  rounding
          0.66  total
          0.66  refunded by card

    Return R2#2 at R2, 2027-01-08T10:00:00, from sale R1#1
          0.67  B Mints
          0.67  total
          0.67  refunded by card

    Return R2#3 at R2, 2027-01-08T10:00:00, from sale R1#1
          0.66  A Gum
          0.01  rounding
          0.67  total
          0.67  refunded by card

    3 returns, 2.00 in all
    0.00 net of returns

    """)
}

test "a cent of tax that the sale didn't take is rounding" with scenarios {
  r1 = journal(
    "R1",
    "BEGIN; SCAN A 5.00 Soap; SCAN B 3.00 Milk; TAX 0.30; PAY card 8.30; END;"
      + "10:00:00 RETURN R1#1 A 0.31 card 5.31",
    tick: 0,
  )
  expect run_on([r1]) == clean("""
    Sale R1#1 at R1, 2027-01-08T09:00:00
          5.00  A Soap
          3.00  B Milk
          0.30  tax
          8.30  total
          8.30  paid by card

    1 sale, 8.30 in all

    Return R1#7 at R1, 2027-01-08T10:00:00, from sale R1#1
          5.00  A Soap
          0.30  tax
          0.01  rounding
          5.31  total
          5.31  refunded by card

    1 return, 5.31 in all
    2.99 net of returns

    """)
}

test "a sale, a POSTVOID and a refused return may not be a cent off" with scenarios {
  r1 = journal(
    "R1",
    "BEGIN; SCAN A 2.00 Soap; PAY card 2.00; END;"
      + "09:10:00 BEGIN; SCAN B 3.00 Milk; PAY card 3.01; END;"
      + "09:20:00 BEGIN; SCAN C 4.00 Comb; PAY card 4.00; END; 10:00:00 POSTVOID R1#9 card 4.01;"
      + "RETURN R1#1 Z 0.00 card 0.01",
    tick: 0,
  )
  expect run_on([r1]) == with_problems("""
    Sale R1#1 at R1, 2027-01-08T09:00:00
          2.00  A Soap
          2.00  total
          2.00  paid by card

    1 sale, 2.00 in all

    problem: R1#5: no sale: it comes to 3.00, but 3.01 was paid
    problem: R1#5: 3.01 was taken that belongs to no sale
    note: R1#9: no sale: it was canceled afterward
    problem: R1#9: 0.01 too much was handed back
    problem: R1#14: no return: sale R1#1 has no Z left
    problem: R1#14: 0.01 too much was handed back

    """)
}

test "the JSON has rounding, which may be negative, and its totals include it" with scenarios {
  r1 = journal(
    "R1",
    "BEGIN; SCAN A 5.00 Soap; SCAN B 3.00 Milk; TAX 0.30; PAY card 8.30; END;"
      + "10:00:00 RETURN R1#1 A 0.30 card 4.00 gift 1.28;"
      + "RETURN R7#4 C 0.20 card 3.21",
    tick: 0,
  )
  expect run_on([r1], "--json") == clean(
    `{"sales":[{"receipt":"R1#1","register":"R1","time":"2027-01-08T09:00:00",`
      + `"items":[{"code":"A","description":"Soap","price":5.00,"discounts":[],`
      + `"net":5.00},{"code":"B","description":"Milk","price":3.00,"discounts":[],`
      + `"net":3.00}],"overage":[],"tax":0.30,"total":8.30,"payments":[{"register":"R1",`
      + `"tender":"card","amount":8.30}],"change":0.00}],"sales_total":8.30,`
      + `"returns":[{"line":"R1#7","register":"R1","time":"2027-01-08T10:00:00",`
      + `"sale":"R1#1","is_checked":true,"code":"A","description":"Soap","net":5.00,`
      + `"overage":0.00,"tax":0.30,"rounding":-0.02,"total":5.28,"refunds":[{"tender":"card",`
      + `"amount":4.00},{"tender":"gift","amount":1.28}]},{"line":"R1#8","register":"R1",`
      + `"time":"2027-01-08T10:00:00","sale":"R7#4","is_checked":false,"code":"C",`
      + `"description":"","net":3.01,"overage":0.00,"tax":0.20,"rounding":0.00,"total":3.21,`
      + `"refunds":[{"tender":"card","amount":3.21}]}],"returns_total":8.49,`
      + `"net_total":-0.19,"drawers":[],"findings":[{"severity":"note","place":"R1#8",`
      + `"message":"return not checked: R7#4 is older than these journals"}]}`
      + "\n"
  )
}
