// What the command makes of lines that are missing, unreadable, given twice or cut short.
import server/scenarios { run_command, write_file }
import /src/helpers { journal }
import ./machine { run_on, with_journals, with_problems }
import ./samples { every_event }

test "unreadable, clashing and missing lines are problems, and mark their drawer" with scenarios {
  r1 = journal(
    "R1",
    "OPEN 10.00; BEGIN; SCAN A 3.0; PAY cash 3.00; END; DROP 1.00; ?; ?; CLOSE 13.00",
    tick: 0,
  )
  copied = journal("R1", "DROP 2.00", first_number: 6)
  expect run_on([r1, copied]) == with_problems("""
    0 sales, 0.00 in all

    Drawer  Opened               Closed               Expected  Counted  Over
    R1#1    2027-01-08T09:00:00  2027-01-08T09:00:00     13.00    13.00  0.00  (lines are missing)

    problem: r1.log:3: expected an amount from 0.00 to 9999999.99, with two decimal places
    problem: R1#2: no sale: some of the basket's lines are missing
    problem: R1#2: 3.00 was taken that belongs to no sale
    problem: R1#3: 1 line is missing or unreadable here
    problem: R1#6: different lines have this number, so none of them was used
    problem: R1#7: 2 lines are missing or unreadable here

    """)
}

test "copies that differ only in a reason count as one, and a drawer with no OPEN is marked"
    with scenarios {
  r1 = journal(
    "R1",
    "OPEN 50.00; PAIDIN 5.00 found; PAIDOUT 20.00 stamps; DROP 10.00; CLOSE 24.50;"
      + "CLOSE; OPEN 30.00; OPEN 40.00",
    tick: 0,
  )
  copied = journal("R1", "PAIDOUT 20.00 window cleaner", first_number: 3)
  expect run_on([r1, copied], "--json") == with_problems(
    `{"sales":[],"sales_total":0.00,"returns":[],"returns_total":0.00,"net_total":0.00,`
      + `"drawers":[{"drawer":"R1#1","register":"R1","opened":"2027-01-08T09:00:00",`
      + `"closed":"2027-01-08T09:00:00","cash":{"float":50.00,"payments":0.00,"paid_in":5.00,`
      + `"change":0.00,"refunds":0.00,"paid_out":20.00,"dropped":10.00},"expected":25.00,`
      + `"counted":24.50,"over":-0.50,"has_lost_lines":false},{"drawer":"R1#6","register":"R1",`
      + `"opened":"2027-01-08T09:00:00","closed":"2027-01-08T09:00:00","cash":{"float":0.00,`
      + `"payments":0.00,"paid_in":0.00,"change":0.00,"refunds":0.00,"paid_out":0.00,`
      + `"dropped":0.00},"expected":0.00,"has_lost_lines":true},{"drawer":"R1#7","register":"R1",`
      + `"opened":"2027-01-08T09:00:00","cash":{"float":30.00,"payments":0.00,"paid_in":0.00,`
      + `"change":0.00,"refunds":0.00,"paid_out":0.00,"dropped":0.00},"expected":30.00,`
      + `"has_lost_lines":false},{"drawer":"R1#8","register":"R1","opened":"2027-01-08T09:00:00",`
      + `"cash":{"float":40.00,"payments":0.00,"paid_in":0.00,"change":0.00,"refunds":0.00,`
      + `"paid_out":0.00,"dropped":0.00},"expected":40.00,"has_lost_lines":false}],`
      + `"findings":[{"severity":"problem","place":"R1#6",`
      + `"message":"the drawer is used with no OPEN before it, so its float is unknown"}]}`
      + "\n"
  )
}

test "an unreadable line is a problem even if it leaves no gap, and its file is named safely"
    with scenarios {
  with_journals([journal("R1", "BEGIN; SCAN A 3.00; PAY card 3.00; END")], () => {
    write_file("r2\u{1b}.log", "# R2\n2027-01-08T09:0")
    result = run_command("r1.log r2\u{1b}.log")
    expect result.exit_code == 1
    expect result.stdout.ends_with(
      "\nproblem: r2\u{fffd}.log:2: expected a time, a register, a line number and an event\n"
    )
  })
}

test "a last line with no ending is a problem if more could have followed" with scenarios {
  r1 = journal("R1", "OPEN 100.00; RETURN R0#20 B 0.00", tick: 0).replace("\n", "\r\n")
  r2 = journal("R2", "OPEN 14.00; CLOSE", tick: 0)
  r3 = journal("R3", "OPEN 20.00; CLOSE 19.00", tick: 0)
  r4 = journal("R4", "BEGIN; SCAN A 5.00 Soap; PAY card 5.00; END", tick: 0)
  expect run_on([r1, r2, r3, r4].map(text => copy text.trim_end())) == with_problems("""
    Sale R4#1 at R4, 2027-01-08T09:00:00
          5.00  A Soap
          5.00  total
          5.00  paid by card

    1 sale, 5.00 in all

    Drawer  Opened               Closed               Expected  Counted   Over
    R1#1    2027-01-08T09:00:00  -                      100.00        -      -
    R2#1    2027-01-08T09:00:00  -                       14.00        -      -
    R3#1    2027-01-08T09:00:00  2027-01-08T09:00:00     20.00    19.00  -1.00

    problem: r1.log:2: this line has no ending, so it may be cut short
    problem: r2.log:2: this line has no ending, so it may be cut short

    """)
}

test "a line that's cut short gives way to a whole copy" with scenarios {
  sales = "BEGIN; SCAN A 5.00 Shampoo; PAY card 5.00; END;"
    + "BEGIN; SCAN B 3.00 Milk; PAY card 3.00; END"
  cut_in_scan = journal("R1", "BEGIN; SCAN A 5.00 Sham", tick: 0).trim_end()
  cut_in_post_void = journal("R1", "{sales}; POSTVOID R1#5", tick: 0).trim_end()
  whole = journal("R1", "{sales}; POSTVOID R1#5 card 3.00", tick: 0)
  expect run_on([cut_in_scan, cut_in_post_void, whole]) == with_problems("""
    Sale R1#1 at R1, 2027-01-08T09:00:00
          5.00  A Shampoo
          5.00  total
          5.00  paid by card

    1 sale, 5.00 in all

    problem: r1.log:2: this line has no ending, so it may be cut short
    problem: r2.log:9: this line has no ending, so it may be cut short
    note: R1#5: no sale: it was canceled afterward

    """)
}

test "a line that's unreadable when whole gives way to a cut copy that can be read" with scenarios {
  r1 = journal("R1", "BEGIN; SCAN A 5.00; PAY card 5.000; END", tick: 0)
  copied = journal("R1", "BEGIN; SCAN A 5.00; PAY card 5.00", tick: 0).trim_end()
  expect run_on([r1, copied]) == with_problems("""
    Sale R1#1 at R1, 2027-01-08T09:00:00
          5.00  A
          5.00  total
          5.00  paid by card

    1 sale, 5.00 in all

    problem: r1.log:3: expected an amount from 0.00 to 9999999.99, with two decimal places

    """)
}

test "a copy that's cut at any byte of any event adds nothing but its own problem" with scenarios {
  r1 = journal("R1", every_event)
  lines = r1.lines()
  line = lines[each(0..lines.size)]
  with_journals([r1], () => {
    whole = run_command("r1.log")
    expect whole.exit_code == 0
    for size in 0..=line.size {
      write_file("copy.log", line.bytes[..size])
      report = run_command("copy.log r1.log").stdout.lines()
      expect report.filter(each => not each.starts_with("problem: copy.log:1: "))
        == whole.stdout.lines()
    }
  })
}
