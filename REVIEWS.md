# Reviews

## 2027-01-09, at de6fbef
**No bug found.**

### What was tried
- 3,000 random stores, with 148,000 sales and 335,000 RETURN lines, against a separate model written
  from README.md and NOTES.md. They had voids, repriced offers, resumes, restarts, cancellations and
  training, with lines shuffled and repeated. The sales, every return's unit and amounts, the places
  of the problems and the drawers all agreed.
- The same stores with lines dropped or cut short, and 5,000 journals of random events. None panicked.
- By hand: the edges of rounding, returns that meet POSTVOIDs and restarts, RESUMEs in a circle, the
  largest amounts and line numbers, odd dates, odd bytes in descriptions, a byte-order mark, UTF-16,
  each line ending, a file cut short or given twice, a full disk, and the report piped back in.
- Size: 200,000 sales with a return each, 20,000 returns from one basket, 200,000 drawers, and 1,000
  overlapping coupons. None took over 4 seconds.

### For the owner to decide
Each of these follows README.md or NOTES.md, but could hurt a user. The likeliest to matter are first.
Events are lines of R1, numbered from 1.

1. **A return that names no real sale can pass with exit code 0.**
   `BEGIN; SCAN A 5.00; PAY card 5.00; END; RETURN r1#1 A 0.00 card 50.00` counts 50.00, with just the
   note that `r1#1` is older than these journals. So does a return against a training receipt at the
   start of a journal: `TRAINING BEGIN; TRAINING END; RETURN R1#1 A 0.00 card 50.00`. There the
   journal itself shows that R1#1 is no sale. An older sale can also be refunded twice unseen.
2. **Honest refunds are still problems when a whole sale comes back.** This is the open question in
   NOTES.md. Three items at 1.00 with 1.00 off, each refunded at 0.67, give `0.01 too much was handed
   back`. The ticket on rounding asks for no finding, and rule 9 forbids that.
3. **Earlier rounding is charged to a sale's last return.** Of three items at 1.00 with no discount,
   refund two at 1.02. An exact 1.00 for the third is then `0.04 too much`, while 0.96 passes with no
   finding. Both show 0.04 of overage, though the sale had none.
4. **A return's TAX is trusted, up to the sale's whole tax.** With milk at 1.00, a razor at 100.00 and
   8.00 of tax, 9.00 for the milk with TAX 8.00 has no finding. An honest 108.00 for the razor is then
   the problem. Returning a sale's only item with TAX 0.00 keeps the customer's tax, with no finding.
5. **A journal can still read as empty.** If it begins with a comment and its lines end in CR, one LF
   added at its end makes it all a comment: `0 sales`, no finding and exit code 0.
6. **Overage of any size is just a note.** `SCAN A 1.00; SCAN B 50.00; COUPON M 40.00 A`, paid with
   11.00, has exit code 0. So has a drawer that's 100.00 short.
7. **A discount on the cheaper of two units with one code falls on the dearer.** After
   `SCAN A 5.00; SCAN A 3.00; OFFER X 3.00 A`, the nets are 2.00 and 3.00, so an honest 5.00 for the
   first unit is `2.00 too much`. This pick also gave 14 of the random sales overage that another would
   have avoided.
8. **A paid basket that's resumed after a restart, and then left, is no sale.**
   `BEGIN; SCAN A 5.00; PAY card 5.00; RESTART` is one, but not once `RESUME R1#1; SUSPEND` follows.
   Its money is reported.
9. **A canceled sale can come back under another receipt.** In `BEGIN; SCAN A 5.00; PAY card 5.00;
   RESTART; RESUME R1#1; RESTART; RESUME R1#1; END; POSTVOID R1#7`, which lists no refund, R1#5 becomes
   the sale, with exit code 0. Without the second restart, the 5.00 would be a problem.
10. **A journal that's cut short at the end of a line gives no problem.** Its later sales are just
    absent, and the only signs are an unclosed drawer and perhaps a note.
