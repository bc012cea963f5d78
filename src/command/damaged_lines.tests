// What the command makes of lines that are missing, unreadable, given twice or cut short.
import server/scenarios
import /src/helpers { journal }
import ./machine { run_on, with_problems }

test "unreadable, clashing and missing lines are problems, and mark their drawer" with scenarios {
  r1 = journal(
    "R1",
    "OPEN 10.00; BEGIN; SCAN A 3.0; PAY cash 3.00; END; DROP 1.00; ?; ?; CLOSE 13.00",
    tick: 0,
  )
  copied = journal("R1", "DROP 2.00", first_number: 6)
  expect run_on([r1, copied]) == with_problems("""
    0 sales, 0.00 in all

    Drawer  Opened               Closed               Expected  Counted  Over
    R1#1    2027-01-08T09:00:00  2027-01-08T09:00:00     13.00    13.00  0.00  (lines are missing)

    problem: r1.log:3: expected an amount from 0.00 to 9999999.99, with two decimal places
    problem: R1#2: no sale: some of the basket's lines are missing
    problem: R1#2: 3.00 was taken that belongs to no sale
    problem: R1#3: 1 line is missing or unreadable here
    problem: R1#6: different lines have this number, so none of them was used
    problem: R1#7: 2 lines are missing or unreadable here

    """)
}

test "copies that differ only in a reason count as one, and a drawer with no OPEN is marked"
    with scenarios {
  r1 = journal(
    "R1",
    "OPEN 50.00; PAIDIN 5.00 found; PAIDOUT 20.00 stamps; DROP 10.00; CLOSE 24.50;"
      + "CLOSE; OPEN 30.00; OPEN 40.00",
    tick: 0,
  )
  copied = journal("R1", "PAIDOUT 20.00 window cleaner", first_number: 3)
  expect run_on([r1, copied], "--json") == with_problems(
    `{"sales":[],"sales_total":0.00,"returns":[],"returns_total":0.00,"net_total":0.00,`
      + `"drawers":[{"drawer":"R1#1","register":"R1","opened":"2027-01-08T09:00:00",`
      + `"closed":"2027-01-08T09:00:00","cash":{"float":50.00,"payments":0.00,"paid_in":5.00,`
      + `"change":0.00,"refunds":0.00,"paid_out":20.00,"dropped":10.00},"expected":25.00,`
      + `"counted":24.50,"over":-0.50,"has_lost_lines":false},{"drawer":"R1#6","register":"R1",`
      + `"opened":"2027-01-08T09:00:00","closed":"2027-01-08T09:00:00","cash":{"float":0.00,`
      + `"payments":0.00,"paid_in":0.00,"change":0.00,"refunds":0.00,"paid_out":0.00,`
      + `"dropped":0.00},"expected":0.00,"has_lost_lines":true},{"drawer":"R1#7","register":"R1",`
      + `"opened":"2027-01-08T09:00:00","cash":{"float":30.00,"payments":0.00,"paid_in":0.00,`
      + `"change":0.00,"refunds":0.00,"paid_out":0.00,"dropped":0.00},"expected":30.00,`
      + `"has_lost_lines":false},{"drawer":"R1#8","register":"R1","opened":"2027-01-08T09:00:00",`
      + `"cash":{"float":40.00,"payments":0.00,"paid_in":0.00,"change":0.00,"refunds":0.00,`
      + `"paid_out":0.00,"dropped":0.00},"expected":40.00,"has_lost_lines":false}],`
      + `"findings":[{"severity":"problem","place":"R1#6",`
      + `"message":"the drawer is used with no OPEN before it, so its float is unknown"}]}`
      + "\n"
  )
}

test "a line that's unreadable when whole gives way to a cut copy that can be read" with scenarios {
  r1 = journal("R1", "BEGIN; SCAN A 5.00; PAY card 5.000; END", tick: 0)
  copied = journal("R1", "BEGIN; SCAN A 5.00; PAY card 5.00", tick: 0).trim_end()
  expect run_on([r1, copied]) == with_problems("""
    Sale R1#1 at R1, 2027-01-08T09:00:00
          5.00  A
          5.00  total
          5.00  paid by card

    1 sale, 5.00 in all

    problem: r1.log:3: expected an amount from 0.00 to 9999999.99, with two decimal places

    """)
}
