// The layout of the text and of the JSON.
import server/scenarios { run_command }
import /src/helpers { journal }
import ./machine { clean, run_on, with_journals, with_problems }
import ./samples { discounted_sale }

test "a sale is printed like a receipt, once, however often its journal is named" with scenarios {
  with_journals([journal("R1", discounted_sale)], () => {
    expect run_command(each("r1.log", "r1.log r1.log")) == clean("""
      Sale R1#2 at R1, 2027-01-08T09:00:10
            2.02  A Soap (3.00 - 0.25 coupon C - 0.73 offer X)
            0.73  B (1.00 - 0.27 offer X)
            0.20  tax
            2.95  total
            1.00  paid by gift
            5.00  paid by cash
            3.05  change

      1 sale, 2.95 in all

      Drawer  Opened               Closed               Expected  Counted   Over
      R1#1    2027-01-08T09:00:00  2027-01-08T09:00:11     51.95    51.90  -0.05

      """)
  })
}

test "the JSON has each sale, drawer and finding" with scenarios {
  expect run_on([journal("R1", "{discounted_sale}; BEGIN; CANCEL")], "--json") == clean(
    `{"sales":[{"receipt":"R1#2","register":"R1","time":"2027-01-08T09:00:10","items":[`
      + `{"code":"A","description":"Soap","price":3.00,"discounts":[`
      + `{"kind":"coupon","code":"C","amount":0.25},{"kind":"offer","code":"X","amount":0.73}],`
      + `"net":2.02},{"code":"B","description":"","price":1.00,"discounts":[`
      + `{"kind":"offer","code":"X","amount":0.27}],"net":0.73}],"overage":[],"tax":0.20,`
      + `"total":2.95,"payments":[{"register":"R1","tender":"gift","amount":1.00},`
      + `{"register":"R1","tender":"cash","amount":5.00}],"change":3.05}],"sales_total":2.95,`
      + `"returns":[],"returns_total":0.00,"net_total":2.95,`
      + `"drawers":[{"drawer":"R1#1","register":"R1","opened":"2027-01-08T09:00:00",`
      + `"closed":"2027-01-08T09:00:11","cash":{"float":50.00,"payments":5.00,"paid_in":0.00,`
      + `"change":3.05,"refunds":0.00,"paid_out":0.00,"dropped":0.00},"expected":51.95,`
      + `"counted":51.90,"over":-0.05,"has_lost_lines":false}],"findings":[`
      + `{"severity":"note","place":"R1#13","message":"no sale: the basket was canceled"}]}`
      + "\n"
  )
}

test "a payment at another register, and a drawer that's in doubt, are shown as such"
    with scenarios {
  r1 = journal(
    "R1",
    "BEGIN; SCAN A 3.00; PAY cash 1.00; SUSPEND; BEGIN; SCAN A 1.00; COUPON C 2.00; END",
  )
  r2 = journal("R2", "RESUME R1#1; PAY card 2.00; END")
  expect run_on([r2, r1]) == with_problems("""
    Sale R2#1 at R2, 2027-01-08T09:00:02
          3.00  A
          3.00  total
          1.00  paid by cash at R1
          2.00  paid by card

    1 sale, 3.00 in all

    Drawer  Opened               Closed  Expected  Counted  Over
    R1#3    2027-01-08T09:00:02  -           1.00        -     -  (lines are missing)

    problem: R1#3: the drawer is used with no OPEN before it, so its float is unknown
    problem: R1#5: no sale: discount C is worth more than its items

    """)
}

// The basket is begun at R1, which takes part of the payment, is paid up at R2 and is finished at
// R3. So the sale, its receipt and its first payment each have a different register.
fn three_registers() -> List<Text> {
  [
    journal("R1", "OPEN 10.00; BEGIN; SCAN A 3.00; PAY cash 1.00; SUSPEND; ?; CLOSE 11.50"),
    journal("R2", "RESUME R1#2; PAY card 2.00; SUSPEND", hour: 10),
    journal("R3", "RESUME R2#1; END; OPEN 20.00; DROP 4.00", hour: 11),
  ]
}

test "the text gives the register that took payment, and not the receipt's" with scenarios {
  expect run_on(three_registers()) == with_problems("""
    Sale R3#1 at R2, 2027-01-08T11:00:01
          3.00  A
          3.00  total
          1.00  paid by cash at R1
          2.00  paid by card

    1 sale, 3.00 in all

    Drawer  Opened               Closed               Expected  Counted  Over
    R1#1    2027-01-08T09:00:00  2027-01-08T09:00:06     11.00    11.50  0.50  (lines are missing)
    R3#3    2027-01-08T11:00:02  -                       16.00        -     -

    problem: R1#6: 1 line is missing or unreadable here

    """)
}

test "the JSON gives the sale and each payment its own register, and marks a drawer that's in doubt"
    with scenarios {
  expect run_on(three_registers(), "--json") == with_problems(
    `{"sales":[{"receipt":"R3#1","register":"R2","time":"2027-01-08T11:00:01","items":[`
      + `{"code":"A","description":"","price":3.00,"discounts":[],"net":3.00}],"overage":[],`
      + `"tax":0.00,"total":3.00,"payments":[{"register":"R1","tender":"cash","amount":1.00},`
      + `{"register":"R2","tender":"card","amount":2.00}],"change":0.00}],"sales_total":3.00,`
      + `"returns":[],"returns_total":0.00,"net_total":3.00,`
      + `"drawers":[{"drawer":"R1#1","register":"R1","opened":"2027-01-08T09:00:00",`
      + `"closed":"2027-01-08T09:00:06","cash":{"float":10.00,"payments":1.00,"paid_in":0.00,`
      + `"change":0.00,"refunds":0.00,"paid_out":0.00,"dropped":0.00},"expected":11.00,`
      + `"counted":11.50,"over":0.50,"has_lost_lines":true},`
      + `{"drawer":"R3#3","register":"R3","opened":"2027-01-08T11:00:02",`
      + `"cash":{"float":20.00,"payments":0.00,"paid_in":0.00,"change":0.00,"refunds":0.00,`
      + `"paid_out":0.00,"dropped":4.00},"expected":16.00,"has_lost_lines":false}],"findings":[`
      + `{"severity":"problem","place":"R1#6","message":"1 line is missing or unreadable here"}]}`
      + "\n"
  )
}

test "a description can't control the terminal" with scenarios {
  r1 = journal("R1", "BEGIN; SCAN A 1.00 \u{1b}[2J; PAY card 1.00; END; RETURN R1#1 A 0.00")
  report = run_on([r1]).stdout
  expect report.count("[2J") == 2 and not report.contains("\u{1b}")
}
