// These tests run the real main on a simulated machine.
import server/scenarios { CommandResult, run_command, start_command, write_file }
import ./command/samples { discounted_sale }
import ./helpers { journal }

fn with_journal(events: Str, scene: fn()) {
  scenarios.run(main, autostart: false, () => {
    write_file("r1.log", journal("R1", events))
    scene()
  })
}

test "a sale is printed like a receipt, once, however often its journal is named" with scenarios {
  with_journal(discounted_sale, () => {
    expect run_command(each("r1.log", "r1.log r1.log")) == CommandResult {
      stdout: """
        Sale R1#2 at R1, 2027-01-08T09:00:10
              2.02  A Soap (3.00 - 0.25 coupon C - 0.73 offer X)
              0.73  B (1.00 - 0.27 offer X)
              0.20  tax
              2.95  total
              1.00  paid by gift
              5.00  paid by cash
              3.05  change

        1 sale, 2.95 in all

        Drawer  Opened               Closed               Expected  Counted   Over
        R1#1    2027-01-08T09:00:00  2027-01-08T09:00:11     51.95    51.90  -0.05

        """,
    }
  })
}

test "the JSON has each sale, drawer and finding" with scenarios {
  with_journal("{discounted_sale}; BEGIN; CANCEL", () => {
    expect run_command("--json r1.log") == CommandResult {
      stdout: `{"sales":[{"receipt":"R1#2","register":"R1","time":"2027-01-08T09:00:10","items":[`
        + `{"code":"A","description":"Soap","price":3.00,"discounts":[`
        + `{"kind":"coupon","code":"C","amount":0.25},{"kind":"offer","code":"X","amount":0.73}],`
        + `"net":2.02},{"code":"B","description":"","price":1.00,"discounts":[`
        + `{"kind":"offer","code":"X","amount":0.27}],"net":0.73}],"overage":[],"tax":0.20,`
        + `"total":2.95,"payments":[{"register":"R1","tender":"gift","amount":1.00},`
        + `{"register":"R1","tender":"cash","amount":5.00}],"change":3.05}],"sales_total":2.95,`
        + `"returns":[],"returns_total":0.00,"net_total":2.95,`
        + `"drawers":[{"drawer":"R1#1","register":"R1","opened":"2027-01-08T09:00:00",`
        + `"closed":"2027-01-08T09:00:11","cash":{"float":50.00,"payments":5.00,"paid_in":0.00,`
        + `"change":3.05,"refunds":0.00,"paid_out":0.00,"dropped":0.00},"expected":51.95,`
        + `"counted":51.90,"over":-0.05,"has_lost_lines":false}],"findings":[`
        + `{"severity":"note","place":"R1#13","message":"no sale: the basket was canceled"}]}`
        + "\n",
    }
  })
}

test "problems are listed, and the exit code is 1" with scenarios {
  with_journal("BEGIN; SCAN A 3.0; PAY card 3.00; END", () => {
    expect run_command("r1.log") == CommandResult {
      exit_code: 1,
      stderr: "rebuild-sales: the report lists problems\n",
      stdout: """
        0 sales, 0.00 in all

        problem: r1.log:2: expected an amount from 0.00 to 9999999.99, with two decimal places
        problem: R1#1: no sale: some of the basket's lines are missing
        problem: R1#1: 3.00 was taken that belongs to no sale
        problem: R1#2: 1 line is missing or unreadable here

        """,
    }
  })
}

test "a payment at another register, and a drawer that's in doubt, are shown as such"
    with scenarios {
  with_journal(
    "BEGIN; SCAN A 3.00; PAY cash 1.00; SUSPEND; BEGIN; SCAN A 1.00; COUPON C 2.00; END",
    () => {
      write_file("r2.log", journal("R2", "RESUME R1#1; PAY card 2.00; END"))
      expect run_command("r2.log r1.log").stdout == """
        Sale R2#1 at R2, 2027-01-08T09:00:02
              3.00  A
              3.00  total
              1.00  paid by cash at R1
              2.00  paid by card

        1 sale, 3.00 in all

        Drawer  Opened               Closed  Expected  Counted  Over
        R1#3    2027-01-08T09:00:02  -           1.00        -     -  (lines are missing)

        problem: R1#3: the drawer is used with no OPEN before it, so its float is unknown
        problem: R1#5: no sale: discount C is worth more than its items

        """
    },
  )
}

// The basket is begun at R1, which takes part of the payment, is paid up at R2 and is finished at
// R3. So the sale, its receipt and its first payment each have a different register.
fn with_three_registers(scene: fn()) {
  with_journal("OPEN 10.00; BEGIN; SCAN A 3.00; PAY cash 1.00; SUSPEND; ?; CLOSE 11.50", () => {
    write_file("r2.log", journal("R2", "RESUME R1#2; PAY card 2.00; SUSPEND", hour: 10))
    write_file("r3.log", journal("R3", "RESUME R2#1; END; OPEN 20.00; DROP 4.00", hour: 11))
    scene()
  })
}

test "the text gives the register that took payment, and not the receipt's" with scenarios {
  with_three_registers(() => {
    expect run_command("r1.log r2.log r3.log").stdout == """
      Sale R3#1 at R2, 2027-01-08T11:00:01
            3.00  A
            3.00  total
            1.00  paid by cash at R1
            2.00  paid by card

      1 sale, 3.00 in all

      Drawer  Opened               Closed               Expected  Counted  Over
      R1#1    2027-01-08T09:00:00  2027-01-08T09:00:06     11.00    11.50  0.50  (lines are missing)
      R3#3    2027-01-08T11:00:02  -                       16.00        -     -

      problem: R1#6: 1 line is missing or unreadable here

      """
  })
}

test "the JSON gives the sale and each payment its own register, and marks a drawer that's in doubt"
    with scenarios {
  with_three_registers(() => {
    expect run_command("--json r1.log r2.log r3.log") == CommandResult {
      exit_code: 1,
      stderr: "rebuild-sales: the report lists problems\n",
      stdout: `{"sales":[{"receipt":"R3#1","register":"R2","time":"2027-01-08T11:00:01","items":[`
        + `{"code":"A","description":"","price":3.00,"discounts":[],"net":3.00}],"overage":[],`
        + `"tax":0.00,"total":3.00,"payments":[{"register":"R1","tender":"cash","amount":1.00},`
        + `{"register":"R2","tender":"card","amount":2.00}],"change":0.00}],"sales_total":3.00,`
        + `"returns":[],"returns_total":0.00,"net_total":3.00,`
        + `"drawers":[{"drawer":"R1#1","register":"R1","opened":"2027-01-08T09:00:00",`
        + `"closed":"2027-01-08T09:00:06","cash":{"float":10.00,"payments":1.00,"paid_in":0.00,`
        + `"change":0.00,"refunds":0.00,"paid_out":0.00,"dropped":0.00},"expected":11.00,`
        + `"counted":11.50,"over":0.50,"has_lost_lines":true},`
        + `{"drawer":"R3#3","register":"R3","opened":"2027-01-08T11:00:02",`
        + `"cash":{"float":20.00,"payments":0.00,"paid_in":0.00,"change":0.00,"refunds":0.00,`
        + `"paid_out":0.00,"dropped":4.00},"expected":16.00,"has_lost_lines":false}],"findings":[`
        + `{"severity":"problem","place":"R1#6","message":"1 line is missing or unreadable here"}]}`
        + "\n",
    }
  })
}

const readme: [u8] = embed "../README.md"
const example_r1: [u8] = embed "../example/r1.log"
const example_r2: [u8] = embed "../example/r2.log"

test "the example prints what the README shows" with scenarios {
  files = [("r1.log", example_r1), ("r2.log", example_r2)]
  scenarios.run(main, autostart: false, files: files, () => {
    result = run_command("r1.log r2.log")
    expect result.exit_code == 0 and readme.contains("```\n{result.stdout}```")
  })
}

test "a description can't control the terminal" with scenarios {
  with_journal("BEGIN; SCAN A 1.00 \u{1b}[2J; PAY card 1.00; END; RETURN R1#1 A 0.00", () => {
    result = run_command("r1.log")
    expect result.stdout.count("[2J") == 2 and not result.stdout.contains("\u{1b}")
  })
}

test "nothing is printed unless every journal can be read" with scenarios {
  with_journal(discounted_sale, () => {
    expect run_command("r1.log r2.log") == CommandResult {
      exit_code: 2,
      stderr: "rebuild-sales: \"r2.log\": no such file or folder\n",
    }

    expect run_command("").exit_code == 2
  })
}

test "the exit code is 3 if the report can't be written" with scenarios {
  with_journal(discounted_sale, () => {
    process = start_command("r1.log")
    process.close_output()
    expect process.wait_for_exit(1m) == 3
  })
}
