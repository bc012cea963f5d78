// What the command reports of baskets that are changed, resumed or canceled.
import server/scenarios
import /src/helpers { journal }
import ./machine { run_on, with_problems }
import ./samples { every_event }

test "voids and a repriced offer change a basket, and a void that matches nothing is a problem"
    with scenarios {
  r1 = journal(
    "R1",
    "BEGIN; SCAN A 3.00 Red; SCAN A 3.00 Green; SCAN A 3.00 Blue; OFFER X 3.00 A A A;"
      + "VOID A 3.00; OFFER X 1.00 A A; COUPON C 0.50 A; VOIDCOUPON C; VOID B 1.00; TAX 0.50;"
      + "TAX 0.30; PAY card 5.30; END",
    tick: 0,
  )
  expect run_on([r1]) == with_problems("""
    Sale R1#1 at R1, 2027-01-08T09:00:00
          2.50  A Red (3.00 - 0.50 offer X)
          2.50  A Green (3.00 - 0.50 offer X)
          0.30  tax
          5.30  total
          5.30  paid by card

    1 sale, 5.30 in all

    problem: R1#10: this void matches nothing earlier in its basket

    """)
}

test "a basket that's paid for twice counts once, and each that's no sale says why" with scenarios {
  r1 = journal(
    "R1",
    "BEGIN; SCAN A 3.00; SUSPEND; BEGIN; SCAN B 1.00; SUSPEND; BEGIN; END; BEGIN; SCAN C 2.00",
    tick: 0,
  )
  r2 = journal("R2", "10:00:00 RESUME R1#1; PAY card 3.00; END", tick: 0)
  r3 = journal("R3", "09:30:00 RESUME R1#1; PAY gift 3.00; END; RESUME R1#7; END", tick: 0)
  expect run_on([r1, r2, r3]) == with_problems("""
    Sale R3#1 at R3, 2027-01-08T09:30:00
          3.00  A
          3.00  total
          3.00  paid by gift

    1 sale, 3.00 in all

    problem: R1#1: 3.00 was taken that belongs to no sale
    note: R1#4: no sale: the basket was suspended and never resumed
    note: R1#7: no sale: the basket is empty
    note: R1#9: no sale: the basket was never finished
    problem: R2#1: no sale: the basket is already counted, as R3#1
    problem: R3#4: no sale: RESUME R1#7 doesn't lead back to the basket's start

    """)
}

test "a POSTVOID of a RETURN line, or of a missing one, is said to name no transaction"
    with scenarios {
  r1 = journal(
    "R1",
    "BEGIN; SCAN A 5.00; PAY card 5.00; END;"
      + "RETURN R1#1 A 0.00 card 5.00;"
      + "POSTVOID R1#5; POSTVOID R9#1 card 2.00",
    tick: 0,
  )
  expect run_on([r1]) == with_problems("""
    Sale R1#1 at R1, 2027-01-08T09:00:00
          5.00  A
          5.00  total
          5.00  paid by card

    1 sale, 5.00 in all

    Return R1#5 at R1, 2027-01-08T09:00:00, from sale R1#1
          5.00  A
          5.00  total
          5.00  refunded by card

    1 return, 5.00 in all
    0.00 net of returns

    problem: R1#6: 0.00 was handed back for R1#5, which is no transaction in these journals
    problem: R1#7: 2.00 was handed back for R9#1, which is no transaction in these journals

    """)
}

test "a POSTVOID is said to name no transaction just if no BEGIN or RESUME is there"
    with scenarios {
  events = every_event.split(';').map(event => event.trim())
  number = each(0..=events.size + 1)
  is_transaction =
    events.get(number - 1) is some(event) and (event == "BEGIN" or event.starts_with("RESUME"))
  report = run_on([journal("R1", every_event), journal("R2", "POSTVOID R1#{number}")]).stdout
  problems = report.lines().filter(line => line.starts_with("problem: R2#1: "))
  if is_transaction {
    expect problems == []
  } else {
    expect problems == [
      "problem: R2#1: 0.00 was handed back for R1#{number}, which is no transaction in these journals",
    ]
  }
}
