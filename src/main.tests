// These tests run the real main on a simulated machine.
import server/scenarios { CommandResult, run_command, start_command, write_file }
import ./helpers { journal }

fn with_journal(events: Str, scene: fn()) {
  scenarios.run(main, autostart: false, () => {
    write_file("r1.log", journal("R1", events))
    scene()
  })
}

const discounted_sale =
  "OPEN 50.00; BEGIN; SCAN A 3.00 Soap; SCAN B 1.00; OFFER X 1.00 A B; COUPON C 0.25 A;"
    + "TAX 0.20; PAY gift 1.00; PAY cash 5.00; CHANGE 3.05; END; CLOSE 51.90"

test "a sale is printed like a receipt, once, however often its journal is named" with scenarios {
  with_journal(discounted_sale, () => {
    expect run_command(each("r1.log", "r1.log r1.log")) == CommandResult {
      stdout: """
        Sale R1#2 at R1, 2027-01-08T09:00:10
              2.02  A Soap (3.00 - 0.25 coupon C - 0.73 offer X)
              0.73  B (1.00 - 0.27 offer X)
              0.20  tax
              2.95  total
              1.00  paid by gift
              5.00  paid by cash
              3.05  change

        1 sale, 2.95 in all

        Drawer  Opened               Closed               Expected  Counted   Over
        R1#1    2027-01-08T09:00:00  2027-01-08T09:00:11     51.95    51.90  -0.05

        """,
    }
  })
}

test "the JSON has each sale, drawer and finding" with scenarios {
  with_journal("{discounted_sale}; BEGIN; CANCEL", () => {
    expect run_command("--json r1.log") == CommandResult {
      stdout: `{"sales":[{"receipt":"R1#2","register":"R1","time":"2027-01-08T09:00:10","items":[`
        + `{"code":"A","description":"Soap","price":3.00,"discounts":[`
        + `{"kind":"coupon","code":"C","amount":0.25},{"kind":"offer","code":"X","amount":0.73}],`
        + `"net":2.02},{"code":"B","description":"","price":1.00,"discounts":[`
        + `{"kind":"offer","code":"X","amount":0.27}],"net":0.73}],"overage":[],"tax":0.20,`
        + `"total":2.95,"payments":[{"register":"R1","tender":"gift","amount":1.00},`
        + `{"register":"R1","tender":"cash","amount":5.00}],"change":3.05}],"sales_total":2.95,`
        + `"drawers":[{"drawer":"R1#1","register":"R1","opened":"2027-01-08T09:00:00",`
        + `"closed":"2027-01-08T09:00:11","cash":{"float":50.00,"payments":5.00,"paid_in":0.00,`
        + `"change":3.05,"refunds":0.00,"paid_out":0.00,"dropped":0.00},"expected":51.95,`
        + `"counted":51.90,"over":-0.05,"has_lost_lines":false}],"findings":[`
        + `{"severity":"note","place":"R1#13","message":"no sale: the basket was canceled"}]}`
        + "\n",
    }
  })
}

test "problems are listed, and the exit code is 1" with scenarios {
  with_journal("BEGIN; SCAN A 3.0; PAY card 3.00; END", () => {
    expect run_command("r1.log") == CommandResult {
      exit_code: 1,
      stderr: "rebuild-sales: the report lists problems\n",
      stdout: """
        0 sales, 0.00 in all

        problem: r1.log:2: expected an amount from 0.00 to 9999999.99, with two decimal places
        problem: R1#1: no sale: some of the basket's lines are missing
        problem: R1#1: 3.00 was taken that belongs to no sale
        problem: R1#2: 1 line is missing or unreadable here

        """,
    }
  })
}

test "an unreadable line is a problem even if it leaves no gap, and its file is named safely"
    with scenarios {
  with_journal("BEGIN; SCAN A 3.00; PAY card 3.00; END", () => {
    write_file("r2\u{1b}.log", "# R2\n2027-01-08T09:0")
    result = run_command("r1.log r2\u{1b}.log")
    expect result.exit_code == 1
    expect result.stdout.ends_with(
      "\nproblem: r2\u{fffd}.log:2: expected a time, a register, a line number and an event\n"
    )
  })
}

test "a payment at another register, and a drawer that's in doubt, are shown as such"
    with scenarios {
  with_journal(
    "BEGIN; SCAN A 3.00; PAY cash 1.00; SUSPEND; BEGIN; SCAN A 1.00; COUPON C 2.00; END",
    () => {
      write_file("r2.log", journal("R2", "RESUME R1#1; PAY card 2.00; END"))
      expect run_command("r2.log r1.log").stdout == """
        Sale R2#1 at R2, 2027-01-08T09:00:02
              3.00  A
              3.00  total
              1.00  paid by cash at R1
              2.00  paid by card

        1 sale, 3.00 in all

        Drawer  Opened               Closed  Expected  Counted  Over
        R1#3    2027-01-08T09:00:02  -           1.00        -     -  (lines are missing)

        problem: R1#3: the drawer is used with no OPEN before it, so its float is unknown
        problem: R1#5: no sale: discount C is worth more than its items

        """
    },
  )
}

// The basket is begun at R1, which takes part of the payment, is paid up at R2 and is finished at
// R3. So the sale, its receipt and its first payment each have a different register.
fn with_three_registers(scene: fn()) {
  with_journal("OPEN 10.00; BEGIN; SCAN A 3.00; PAY cash 1.00; SUSPEND; ?; CLOSE 11.50", () => {
    write_file("r2.log", journal("R2", "RESUME R1#2; PAY card 2.00; SUSPEND", hour: 10))
    write_file("r3.log", journal("R3", "RESUME R2#1; END; OPEN 20.00; DROP 4.00", hour: 11))
    scene()
  })
}

test "the text gives the register that took payment, and not the receipt's" with scenarios {
  with_three_registers(() => {
    expect run_command("r1.log r2.log r3.log").stdout == """
      Sale R3#1 at R2, 2027-01-08T11:00:01
            3.00  A
            3.00  total
            1.00  paid by cash at R1
            2.00  paid by card

      1 sale, 3.00 in all

      Drawer  Opened               Closed               Expected  Counted  Over
      R1#1    2027-01-08T09:00:00  2027-01-08T09:00:06     11.00    11.50  0.50  (lines are missing)
      R3#3    2027-01-08T11:00:02  -                       16.00        -     -

      problem: R1#6: 1 line is missing or unreadable here

      """
  })
}

test "the JSON gives the sale and each payment its own register, and marks a drawer that's in doubt"
    with scenarios {
  with_three_registers(() => {
    expect run_command("--json r1.log r2.log r3.log") == CommandResult {
      exit_code: 1,
      stderr: "rebuild-sales: the report lists problems\n",
      stdout: `{"sales":[{"receipt":"R3#1","register":"R2","time":"2027-01-08T11:00:01","items":[`
        + `{"code":"A","description":"","price":3.00,"discounts":[],"net":3.00}],"overage":[],`
        + `"tax":0.00,"total":3.00,"payments":[{"register":"R1","tender":"cash","amount":1.00},`
        + `{"register":"R2","tender":"card","amount":2.00}],"change":0.00}],"sales_total":3.00,`
        + `"drawers":[{"drawer":"R1#1","register":"R1","opened":"2027-01-08T09:00:00",`
        + `"closed":"2027-01-08T09:00:06","cash":{"float":10.00,"payments":1.00,"paid_in":0.00,`
        + `"change":0.00,"refunds":0.00,"paid_out":0.00,"dropped":0.00},"expected":11.00,`
        + `"counted":11.50,"over":0.50,"has_lost_lines":true},`
        + `{"drawer":"R3#3","register":"R3","opened":"2027-01-08T11:00:02",`
        + `"cash":{"float":20.00,"payments":0.00,"paid_in":0.00,"change":0.00,"refunds":0.00,`
        + `"paid_out":0.00,"dropped":4.00},"expected":16.00,"has_lost_lines":false}],"findings":[`
        + `{"severity":"problem","place":"R1#6","message":"1 line is missing or unreadable here"}]}`
        + "\n",
    }
  })
}

test "an offer on the whole basket goes last when the discounts are spread afresh" with scenarios {
  with_journal(
    "BEGIN; SCAN A 3.00; SCAN A 3.00; SCAN B 10.00; COUPON M 1.00 A; COUPON M 1.00 A;"
      + "COUPON N 3.00 A; OFFER W 5.50; PAY card 5.50; END",
    () => {
      expect run_command("r1.log") == CommandResult {
        stdout: """
          Sale R1#1 at R1, 2027-01-08T09:00:09
                0.00  A (3.00 - 3.00 coupon N)
                0.50  A (3.00 - 1.00 coupon M - 1.00 coupon M - 0.50 offer W)
                5.00  B (10.00 - 5.00 offer W)
                5.50  total
                5.50  paid by card

          1 sale, 5.50 in all

          """,
      }
    },
  )
}

test "a coupon that's worth more than its item leaves overage, and the sale counts" with scenarios {
  with_journal(
    "BEGIN; SCAN A 0.99 Floss; SCAN B 25.00 Razor; COUPON M 1.00 A; PAY card 24.99; END",
    () => {
      expect run_command("r1.log") == CommandResult {
        stdout: """
          Sale R1#1 at R1, 2027-01-08T09:00:05
                0.00  A Floss (0.99 - 0.99 coupon M)
               25.00  B Razor
               -0.01  overage on coupon M
               24.99  total
               24.99  paid by card

          1 sale, 24.99 in all

          note: R1#1: coupon M has 0.01 of overage

          """,
      }
    },
  )
}

test "the JSON lists every sale's overage" with scenarios {
  with_journal(
    "BEGIN; SCAN A 0.99 Floss; COUPON M 1.00 A; TAX 0.08; PAY card 0.07; END;"
      + "BEGIN; SCAN B 2.00 Soap; PAY card 2.00; END",
    () => {
      expect run_command("--json r1.log") == CommandResult {
        stdout: `{"sales":[{"receipt":"R1#1","register":"R1","time":"2027-01-08T09:00:05","items":[`
          + `{"code":"A","description":"Floss","price":0.99,"discounts":[`
          + `{"kind":"coupon","code":"M","amount":0.99}],"net":0.00}],`
          + `"overage":[{"kind":"coupon","code":"M","amount":0.01}],"tax":0.08,"total":0.07,`
          + `"payments":[{"register":"R1","tender":"card","amount":0.07}],"change":0.00},`
          + `{"receipt":"R1#7","register":"R1","time":"2027-01-08T09:00:09","items":[`
          + `{"code":"B","description":"Soap","price":2.00,"discounts":[],"net":2.00}],`
          + `"overage":[],"tax":0.00,"total":2.00,`
          + `"payments":[{"register":"R1","tender":"card","amount":2.00}],"change":0.00}],`
          + `"sales_total":2.07,"drawers":[],"findings":[`
          + `{"severity":"note","place":"R1#1","message":"coupon M has 0.01 of overage"}]}`
          + "\n",
      }
    },
  )
}

test "overage is shown and noted in the order of spreading" with scenarios {
  with_journal(
    "BEGIN; SCAN A 0.99; SCAN B 0.99; SCAN C 5.00; OFFER BOGO 0.99 A B; COUPON M 1.00 A;"
      + "COUPON N 0.50 B; TAX 0.30; PAY card 4.79; END",
    () => {
      expect run_command("r1.log") == CommandResult {
        stdout: """
          Sale R1#1 at R1, 2027-01-08T09:00:09
                0.00  A (0.99 - 0.99 coupon M)
                0.00  B (0.99 - 0.50 coupon N - 0.49 offer BOGO)
                5.00  C
               -0.01  overage on coupon M
               -0.50  overage on offer BOGO
                0.30  tax
                4.79  total
                4.79  paid by card

          1 sale, 4.79 in all

          note: R1#1: coupon M has 0.01 of overage
          note: R1#1: offer BOGO has 0.50 of overage

          """,
      }
    },
  )
}

test "a basket with overage still has to balance, at 0.00 or more" with scenarios {
  with_journal(
    "OPEN 100.00; BEGIN; SCAN A 0.99; COUPON M 1.00 A; CHANGE 0.01; END;"
      + "BEGIN; SCAN A 0.99; SCAN B 25.00; COUPON M 1.00 A; PAY card 25.00; END",
    () => {
      expect run_command("r1.log") == CommandResult {
        exit_code: 1,
        stderr: "rebuild-sales: the report lists problems\n",
        stdout: """
          0 sales, 0.00 in all

          Drawer  Opened               Closed  Expected  Counted  Over
          R1#1    2027-01-08T09:00:00  -          99.99        -     -

          problem: R1#2: no sale: discount M is worth more than its items
          problem: R1#2: 0.01 too much was handed back
          problem: R1#7: no sale: it comes to 24.99, but 25.00 was paid
          problem: R1#7: 25.00 was taken that belongs to no sale

          """,
      }
    },
  )
}

test "a paid basket that's cut off again elsewhere counts where it was paid" with scenarios {
  with_journal("BEGIN; SCAN A 4.00; PAY card 4.00; RESTART", () => {
    write_file("r2.log", "2027-01-08T09:05:00 R2 1 RESUME R1#1\n2027-01-08T09:05:01 R2 2 RESTART\n")
    expect run_command("r1.log r2.log") == CommandResult {
      stdout: """
        Sale R2#1 at R1, 2027-01-08T09:05:00
              4.00  A
              4.00  total
              4.00  paid by card

        1 sale, 4.00 in all

        note: R2#1: counted as a sale: a restart cut the basket off after it was paid in full

        """,
    }
  })
}

test "a cut-off transaction that took a payment counts before one that took none" with scenarios {
  with_journal(
    "BEGIN; SCAN A 4.00; PAY card 4.00; RESTART; RESUME R1#1; RESTART;"
      + "RESUME R1#1; SCAN B 1.00; PAY card 1.00; RESTART",
    () => {
      expect run_command("r1.log") == CommandResult {
        stdout: """
          Sale R1#7 at R1, 2027-01-08T09:00:08
                4.00  A
                1.00  B
                5.00  total
                4.00  paid by card
                1.00  paid by card

          1 sale, 5.00 in all

          note: R1#5: no sale: a restart cut the basket off
          note: R1#7: counted as a sale: a restart cut the basket off after it was paid in full

          """,
      }
    },
  )
}

test "a journal's lines may end in carriage returns alone" with scenarios {
  lines = journal("R1", "BEGIN; SCAN A 4.00 Soap; PAY card 4.00; END")
  scenarios.run(main, autostart: false, () => {
    write_file("r1.log", "# Register 1\n{lines}".replace("\n", "\r"))
    expect run_command("r1.log") == CommandResult {
      stdout: """
        Sale R1#1 at R1, 2027-01-08T09:00:03
              4.00  A Soap
              4.00  total
              4.00  paid by card

        1 sale, 4.00 in all

        """,
    }
  })
}

type Line = comment | blank | unreadable | sale
type Lines = List<Line> where it.size <= 8

test "the report is the same however a journal's lines end" (lines: Lines) with scenarios {
  var text = ""
  for at, line in lines {
    text.add(match line {
      :comment => "# A comment\n"
      :blank => "\n"
      :unreadable => "2027-01-08T09:0\n"
      :sale => journal("R{at}", discounted_sale)
    })
  }

  scenarios.run(main, autostart: false, () => {
    write_file("r1.log", text)
    expected = run_command("r1.log")
    for ending in ["\n", "\r\n", "\r"] {
      for contents in [text, "\u{feff}{text}", text.trim_suffix("\n")] {
        write_file("r1.log", contents.replace("\n", ending))
        expect run_command("r1.log") == expected
      }
    }
  })
}

test "a carriage return ends no line in a file that has a line feed anywhere" with scenarios {
  sale = journal("R1", discounted_sale).replace("\n", "\r")
  scenarios.run(main, autostart: false, () => {
    write_file(
      "r1.log",
      each("# R1\r{sale}\n", "\n# R1\r{sale}", "# {"-".repeat(100_000)}\r{sale}\n"),
    )
    expect run_command("r1.log") == CommandResult { stdout: "0 sales, 0.00 in all\n" }
  })
}

const readme: [u8] = embed "../README.md"
const example_r1: [u8] = embed "../example/r1.log"
const example_r2: [u8] = embed "../example/r2.log"

test "the example prints what the README shows" with scenarios {
  files = [("r1.log", example_r1), ("r2.log", example_r2)]
  scenarios.run(main, autostart: false, files: files, () => {
    result = run_command("r1.log r2.log")
    expect result.exit_code == 0 and readme.contains("```\n{result.stdout}```")
  })
}

test "a description can't control the terminal" with scenarios {
  with_journal("BEGIN; SCAN A 1.00 \u{1b}[2J; PAY card 1.00; END", () => {
    result = run_command("r1.log")
    expect result.stdout.contains("[2J") and not result.stdout.contains("\u{1b}")
  })
}

test "nothing is printed unless every journal can be read" with scenarios {
  with_journal(discounted_sale, () => {
    expect run_command("r1.log r2.log") == CommandResult {
      exit_code: 2,
      stderr: "rebuild-sales: \"r2.log\": no such file or folder\n",
    }

    expect run_command("").exit_code == 2
  })
}

test "the exit code is 3 if the report can't be written" with scenarios {
  with_journal(discounted_sale, () => {
    process = start_command("r1.log")
    process.close_output()
    expect process.wait_for_exit(1m) == 3
  })
}
