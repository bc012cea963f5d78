// What the command reports of baskets that a restart cut off.
import server/scenarios
import /src/helpers { journal }
import ./machine { clean, run_on, with_problems }

test "a paid basket that's cut off again elsewhere counts where it was paid" with scenarios {
  r1 = journal("R1", "BEGIN; SCAN A 4.00; PAY card 4.00; RESTART")
  r2 = journal("R2", "09:05:00 RESUME R1#1; RESTART")
  expect run_on([r1, r2]) == clean("""
    Sale R2#1 at R1, 2027-01-08T09:05:00
          4.00  A
          4.00  total
          4.00  paid by card

    1 sale, 4.00 in all

    note: R2#1: counted as a sale: a restart cut the basket off after it was paid in full

    """)
}

test "a cut-off transaction that took a payment counts before one that took none" with scenarios {
  r1 = journal(
    "R1",
    "BEGIN; SCAN A 4.00; PAY card 4.00; RESTART; RESUME R1#1; RESTART;"
      + "RESUME R1#1; SCAN B 1.00; PAY card 1.00; RESTART",
  )
  expect run_on([r1]) == clean("""
    Sale R1#7 at R1, 2027-01-08T09:00:08
          4.00  A
          1.00  B
          5.00  total
          4.00  paid by card
          1.00  paid by card

    1 sale, 5.00 in all

    note: R1#5: no sale: a restart cut the basket off
    note: R1#7: counted as a sale: a restart cut the basket off after it was paid in full

    """)
}

test "a payment that was canceled makes no sale of another transaction that's cut off"
    with scenarios {
  r1 = journal(
    "R1",
    "BEGIN; SCAN A 5.00; PAY card 5.00; RESTART; RESUME R1#1; RESTART; RESUME R1#1; END;"
      + "POSTVOID R1#7",
    tick: 0,
  )
  r2 = journal(
    "R2",
    "BEGIN; SCAN A 5.00; PAY card 5.00; RESTART; RESUME R2#1; RESTART; RESUME R2#1; CANCEL",
    tick: 0,
  )
  r3 = journal(
    "R3",
    "BEGIN; SCAN A 5.00; PAY card 5.00; RESTART; RESUME R3#1; RESTART; RESUME R3#1; RESTART;"
      + "POSTVOID R3#5",
    tick: 0,
  )
  expect run_on([r1, r2, r3]) == with_problems("""
    0 sales, 0.00 in all

    problem: R1#1: 5.00 was taken that belongs to no sale
    note: R1#5: no sale: a restart cut the basket off
    note: R1#7: no sale: it was canceled afterward
    problem: R2#1: 5.00 was taken that belongs to no sale
    note: R2#5: no sale: a restart cut the basket off
    note: R2#7: no sale: the basket was canceled
    problem: R3#1: 5.00 was taken that belongs to no sale
    note: R3#5: no sale: it was canceled afterward
    note: R3#7: no sale: a restart cut the basket off

    """)
}

test "a cancellation that doesn't lead back to the payment leaves the sale" with scenarios {
  r1 = journal(
    "R1",
    "BEGIN; SCAN A 5.00; SUSPEND; RESUME R1#1; PAY card 5.00; RESTART; RESUME R1#4; RESTART;"
      + "RESUME R1#1; CANCEL",
    tick: 0,
  )
  expect run_on([r1]) == clean("""
    Sale R1#7 at R1, 2027-01-08T09:00:00
          5.00  A
          5.00  total
          5.00  paid by card

    1 sale, 5.00 in all

    note: R1#7: counted as a sale: a restart cut the basket off after it was paid in full
    note: R1#9: no sale: the basket was canceled

    """)
}
