# Notes

## Rules that must always hold
1. Each sale's items, less its overage, plus tax, equal its payments minus change, to the cent.
2. A resumed basket counts once, at the register that took payment.
3. A void cancels only one earlier matching item.
4. Training sales and returns count for nothing, in the sales, the returns or a drawer.
5. Each discount that stands is in its sale once and in full, on items that earned it or as overage.
   It takes no item below zero, and a repriced offer replaces the earlier one.
6. A drawer is expected to hold its float, plus the cash that went into it, less the cash that came
   out, in its own shift. That includes a RETURN's cash, even if the return is refused.
7. No money goes missing silently: whatever a basket took is in a sale, was handed back, or is
   reported.
8. A basket that balances at 0.00 or more, with all or none of its stray coupons taken off, is never
   refused for its discounts.
9. No unit of a sale is returned twice, and its returns never total more than it took.
10. Sales, less returns, plus the money reported as problems, equal all payments less all change and
    refunds, to the cent.
11. A RETURN never changes a sale, or whether a basket is one.
12. Each return's total is its net, less its overage, plus its tax and rounding, and its rounding is
    never more than 0.02 either way.
13. Whichever line endings a journal has, and however they're mixed, the books are the same.
14. A last line that's cut short never changes the books that a whole copy gives, apart from its own
    problem. This covers only a line that can be read when whole. `PAY card 5.000` can't be, so a
    copy that stops at `PAY card 5.00` is used, and the unreadable line is still a problem.

## Other rules
These are the rules that neither SPEC.md nor README.md gives.

### Lines
- Lines are ordered by their numbers, so clocks needn't agree. A RESUME, a POSTVOID or a RETURN may
  name a later transaction.
- Lines with one number and time count as one if they say the same, or differ only in a PAIDIN's or
  PAIDOUT's reason, or after TRAINING. If lines with one number differ otherwise, none is used.

### Baskets
- A basket is no sale if it's empty, if it's still open when its journal ends or the next basket
  begins, or if one of its lines is missing or unreadable, even if the rest balances.
- A void that matches nothing is a problem, but the sale counts if it balances. It isn't reported in
  a basket that was canceled, never finished, or just noted as cut off with no payment of its own.
- If a basket is resumed twice and paid for twice, a transaction with an END counts before one that a
  restart cut off, and then the earlier by the clocks. The other's money is a problem.
- A POSTVOID also cancels any transaction that resumed the one that it names. Only a POSTVOID of its
  own transactions cancels a finished sale, so a refund in another RESUME of its basket is reported
  as too much.
- A canceled basket's refund has to equal what it took, but may be in another tender.

### Restarts
- Only a RESUME of the cut-off transaction carries its payments over. One that names an earlier
  suspension goes on without them, and a basket that's rung up afresh and paid for is a second sale.
- A cut-off transaction that took no payment itself is the sale only if the basket has no other, and
  no CANCEL or POSTVOID, with or without a refund, canceled a transaction that leads back by RESUMEs
  to its last payment, even one of 0.00. Of several, the earliest by the clocks counts. If it isn't
  the sale, it's just noted as cut off.

### Discounts
- Discounts are matched to the items that are in the basket at the end, and each falls on those of
  its items that are left. Of several units with a code, it takes those with the most left to pay,
  even one that was scanned later.
- Discounts that name fewer items are spread first, and those on the whole basket last. Each is split
  by what's left to pay on its items. Odd cents go to the largest remainders, then to earlier items.
- If a discount doesn't fit on what's left, earlier ones that share its items make just enough room,
  by falling more on their other items. If that isn't enough, they're all spread afresh, largest
  first, with those on the whole basket still last. If neither order fits, the first is kept, with
  overage.
- A sale's overage is listed and noted in the order of spreading, and then come any stray coupons
  above 0.00, in the order they were rung up.
- The problem for a basket that doesn't balance gives its total without its stray coupons. If that
  total, with tax, is below 0.00, it names instead the first discount that didn't fit when they were
  spread largest first, whatever was handed back.

### Drawers
- A CLOSE, or cash that moves, with no drawer open is a problem, and starts a drawer with a float of
  0.00. An OPEN with no CLOSE before it starts a new drawer, and leaves the last one unclosed.
- A drawer is marked as having lines missing if a line within its shift is missing or can't be used.
  So is any drawer with no OPEN, even if no line is missing. Lines that are missing or unreadable at
  the very start or end of a register's journal leave no gap, so they don't mark one by themselves.
- A drawer that's over or short is shown as such, and doesn't change the exit code.

### Returns
- A RETURN belongs to no open basket. RETURN lines are taken, and listed, by time, then register,
  then number.
- Of the sale's unreturned units with its code, a return takes the one whose net plus TAX is nearest
  to what was handed back, if that's within 0.02, or failing that, the highest net. Ties go to the
  earliest scanned.
- A return may have rounding even if nothing was handed back. If its refund is a problem, it has
  none, and counts at what's due.
- Any money that a refused RETURN handed back is reported as too much. A RETURN is refused if a
  POSTVOID canceled its sale, even later.
- An unchecked return's tax is the lesser of TAX and what was handed back, and its net is the rest.
- In telling whether a sale is older than the journals, a missing or unreadable line is no line. A
  number that two different lines have is one, even if both are training, though neither is used.
- A return's findings are placed at its RETURN line, before one that no drawer is open.
