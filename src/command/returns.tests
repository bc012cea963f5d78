// How the command shows returns, and what it reports of them.
import server/scenarios
import /src/helpers { journal }
import ./machine { run_on, with_problems }

test "a refund goes by our order of spreading, and its TAX is trusted" with scenarios {
  r1 = journal(
    "R1",
    "BEGIN; SCAN A 10.00; SCAN B 10.00; OFFER X 4.00 A B; COUPON M 4.00 A;"
      + "PAY card 12.00; END;"
      + "RETURN R1#1 B 0.00 card 8.00",
    tick: 0,
  )
  r2 = journal(
    "R2",
    "BEGIN; SCAN C 1.00 Milk; SCAN D 100.00 Razor; TAX 8.00; PAY card 109.00; END;"
      + "RETURN R2#1 C 8.00 card 9.00",
    tick: 0,
  )
  expect run_on([r1, r2]) == with_problems("""
    Sale R1#1 at R1, 2027-01-08T09:00:00
          4.50  A (10.00 - 4.00 coupon M - 1.50 offer X)
          7.50  B (10.00 - 2.50 offer X)
         12.00  total
         12.00  paid by card

    Sale R2#1 at R2, 2027-01-08T09:00:00
          1.00  C Milk
        100.00  D Razor
          8.00  tax
        109.00  total
        109.00  paid by card

    2 sales, 121.00 in all

    Return R1#8 at R1, 2027-01-08T09:00:00, from sale R1#1
          7.50  B
          7.50  total
          8.00  refunded by card

    Return R2#7 at R2, 2027-01-08T09:00:00, from sale R2#1
          1.00  C Milk
          8.00  tax
          9.00  total
          9.00  refunded by card

    2 returns, 16.50 in all
    104.50 net of returns

    problem: R1#8: 0.50 too much was handed back

    """)
}
