// How the command shows discounts, their overage and stray coupons.
import server/scenarios
import /src/helpers { journal }
import ./machine { clean, run_on }

test "an offer makes room for a later one that shares an item" with scenarios {
  r1 = journal(
    "R1",
    "BEGIN; SCAN A 5.00; SCAN B 5.00; SCAN C 1.00; OFFER X 5.00 A B; OFFER Y 4.00 B C;"
      + "PAY card 2.00; END",
    tick: 0,
  )
  expect run_on([r1]) == clean("""
    Sale R1#1 at R1, 2027-01-08T09:00:00
          2.00  A (5.00 - 3.00 offer X)
          0.00  B (5.00 - 2.00 offer X - 3.00 offer Y)
          0.00  C (1.00 - 1.00 offer Y)
          2.00  total
          2.00  paid by card

    1 sale, 2.00 in all

    """)
}
