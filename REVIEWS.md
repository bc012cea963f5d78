# Reviews

## 2027-01-09, at de6fbef
**No bug found.**

### What was tried
- 3,000 random stores, with 148,000 sales and 335,000 RETURN lines, against a separate model written
  from README.md and NOTES.md. They had voids, repriced offers, resumes, restarts, cancellations and
  training, with lines shuffled and repeated. The sales, every return's unit and amounts, the places
  of the problems and the drawers all agreed.
- The same stores with lines dropped or cut short, and 5,000 journals of random events. None panicked.
- By hand: the edges of rounding, returns that meet POSTVOIDs and restarts, RESUMEs in a circle, the
  largest amounts and line numbers, odd dates, odd bytes in descriptions, a byte-order mark, UTF-16,
  each line ending, a file cut short or given twice, a full disk, and the report piped back in.
- Size: 200,000 sales with a return each, 20,000 returns from one basket, 200,000 drawers, and 1,000
  overlapping coupons. None took over 4 seconds.

### For the owner to decide
Each of these follows README.md or NOTES.md, but could hurt a user. The likeliest to matter are first.
Events are lines of R1, numbered from 1.

1. **A return that names no real sale can pass with exit code 0.**
   `BEGIN; SCAN A 5.00; PAY card 5.00; END; RETURN r1#1 A 0.00 card 50.00` counts 50.00, with just the
   note that `r1#1` is older than these journals. So does a return against a training receipt at the
   start of a journal: `TRAINING BEGIN; TRAINING END; RETURN R1#1 A 0.00 card 50.00`. There the
   journal itself shows that R1#1 is no sale. An older sale can also be refunded twice unseen.
2. **Honest refunds are still problems when a whole sale comes back.** This is the open question in
   NOTES.md. Three items at 1.00 with 1.00 off, each refunded at 0.67, give `0.01 too much was handed
   back`. The ticket on rounding asks for no finding, and rule 9 forbids that.
3. **Earlier rounding is charged to a sale's last return.** Of three items at 1.00 with no discount,
   refund two at 1.02. An exact 1.00 for the third is then `0.04 too much`, while 0.96 passes with no
   finding. Both show 0.04 of overage, though the sale had none.
4. **A return's TAX is trusted, up to the sale's whole tax.** With milk at 1.00, a razor at 100.00 and
   8.00 of tax, 9.00 for the milk with TAX 8.00 has no finding. An honest 108.00 for the razor is then
   the problem. Returning a sale's only item with TAX 0.00 keeps the customer's tax, with no finding.
5. **A journal can still read as empty.** If it begins with a comment and its lines end in CR, one LF
   added at its end makes it all a comment: `0 sales`, no finding and exit code 0.
6. **Overage of any size is just a note.** `SCAN A 1.00; SCAN B 50.00; COUPON M 40.00 A`, paid with
   11.00, has exit code 0. So has a drawer that's 100.00 short.
7. **A discount on the cheaper of two units with one code falls on the dearer.** After
   `SCAN A 5.00; SCAN A 3.00; OFFER X 3.00 A`, the nets are 2.00 and 3.00, so an honest 5.00 for the
   first unit is `2.00 too much`. This pick also gave 14 of the random sales overage that another would
   have avoided.
8. **A paid basket that's resumed after a restart, and then left, is no sale.**
   `BEGIN; SCAN A 5.00; PAY card 5.00; RESTART` is one, but not once `RESUME R1#1; SUSPEND` follows.
   Its money is reported.
9. **A canceled sale can come back under another receipt.** In `BEGIN; SCAN A 5.00; PAY card 5.00;
   RESTART; RESUME R1#1; RESTART; RESUME R1#1; END; POSTVOID R1#7`, which lists no refund, R1#5 becomes
   the sale, with exit code 0. Without the second restart, the 5.00 would be a problem.
10. **A journal that's cut short at the end of a line gives no problem.** Its later sales are just
    absent, and the only signs are an unclosed drawer and perhaps a note.

## 2027-01-09, at e2bcf6d
**No bug found.** This review looked where the one above didn't. The code is the same, so its ten
gaps still stand.

### What was tried
- Files: links, folders, named and slow pipes, a byte at a time, odd names, archives, 13,000 files
  with few descriptors, closed streams, signals, and a file that's replaced, emptied or added to while
  it's read. Also last lines cut at every byte, and journals joined by `cat`.
- 495,000 baskets of up to three transactions, with each way of resuming, paying, ending and
  canceling from a small set. None counted twice, every drawer was right, and the amounts that the
  findings print always added up.
- 80,000 baskets of overlapping discounts on items with different codes, against a search of every
  set of items. All were sales, with the least possible overage, and the text's amounts matched the
  JSON's.
- Size: chains of 1,000 offers, an offer repriced 1,000 times, and 10,000 restarts of one basket,
  each under 4 seconds. A million sales in 11 million lines took 10 to 13 seconds and 5 GB, with the
  same report when the lines were reversed or ended in CR.

### For the owner to decide
These go on from the list above, and are written in the same way.

11. **A copy that stops in the middle of a line can cost a sale that another file has whole.** Name
    `BEGIN; SCAN A 5.00 Sham` along with `BEGIN; SCAN A 5.00 Shampoo; PAY card 5.00; END`, and there's
    no sale. If the line is a POSTVOID that's cut before its refund, the canceled sale counts. Both are
    reported as problems.
12. **A last line that's cut short may be taken as whole.** `RETURN R0#20 B 0.00 cash 9.00`, from an
    older sale and cut before `cash`, counts at 0.00 and leaves the drawer 9.00 too high. `CLOSE 14.00`
    cut to `CLOSE` loses the count. Both have exit code 0. `POSTVOID R1#20 cash 9.00` cut to
    `POSTVOID R1#2` cancels another sale, whose money is then the problem.
13. **A register that spreads discounts in the order they're rung up has its honest refunds flagged.**
    After `SCAN A 10.00; SCAN B 10.00; OFFER X 4.00 A B; COUPON M 4.00 A`, it would refund 8.00 for B.
    Here the coupon goes first, so B's net is 7.50, and that's `0.50 too much`.
14. **A coupon for an item that isn't in the basket loses a paid sale.**
    `SCAN A 5.00; SCAN B 25.00; COUPON M 1.00 A; VOID A 5.00; PAY card 24.00; END` is no sale, since the
    coupon lapses. So is one whose coupon names a code that was never scanned. The money is reported,
    but the problem doesn't name the coupon. README.md says that a discount is what the register took
    off, and one that's merely too large is kept as overage.
15. **Paying again after a restart is silent one way, and loses the sale the other.** After
    `BEGIN; SCAN A 5.00; PAY card 5.00; RESTART`, ringing it up afresh gives two sales and exit code 0,
    though the customer was charged twice. `RESUME R1#1; PAY card 5.00; END` gives no sale, and 10.00
    as a problem.
16. **A line can be swallowed unseen when journals are joined.** If one ends in a comment or a TRAINING
    line with no line ending, `cat` makes the next journal's first line part of it. A POSTVOID there is
    lost, and its sale counts, with exit code 0. Likewise, gap 5 needs no comment: a CR journal that
    begins with a TRAINING line also reads as empty once an LF is added.
17. **A POSTVOID after a return makes problems of money that's right.** Sell A at 5.00 and B at 3.00,
    return A, and cancel the sale with a refund of 3.00. There are three problems, among them `5.00 too
    much was handed back`, though the customer got back exactly 8.00.
18. **Impossible or suspect cash has no finding.** `OPEN 100.00; DROP 500.00` expects -400.00, with exit
    code 0. Nor is there one for 79.00 of change from a gift card on a sale of 1.00, or for a cash
    refund of an item that was bought with one.
19. **NOTES.md says slightly more than the program does, in two places.** Neither did harm to a sale.
    - Lines with one number and time aren't "different" if they differ only in a PAIDOUT's reason, or
      in what follows TRAINING. `PAIDOUT 20.00 stamps` and `PAIDOUT 20.00 window cleaner` count as one,
      with no finding. That helps with a copy that's cut short, so it may be the note that should change.
    - Lines that are missing from a journal's start do mark a drawer if its OPEN is among them. Any
      drawer with no OPEN is marked `(lines are missing)`, even where none are, as after a second CLOSE.
