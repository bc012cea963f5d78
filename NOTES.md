# Notes

## Open question
Does rule 14 cover a line that's unreadable when whole? `PAY card 5.000` can't be read, but a copy that
stops just before its last 0 has a good PAY, and such last lines are to be read as they always were.
So that copy is used, and can change the books. The unreadable line is still a problem.

## Rules that must always hold
1. Each sale's items, less its overage, plus tax, equal its payments minus change, to the cent.
2. A resumed basket counts once, at the register that took payment.
3. A void cancels only one earlier matching item.
4. Training sales and returns count for nothing, in the sales, the returns or a drawer.
5. Each discount that stands is in its sale once and in full, on items that earned it or as overage.
   It takes no item below zero, and a repriced offer replaces the earlier one.
6. A drawer is expected to hold its float, plus the cash that went into it, less the cash that came
   out, in its own shift. That includes a RETURN's cash, even if the return is refused.
7. No money goes missing silently: whatever a basket took is in a sale, was handed back, or is
   reported.
8. A basket that balances at 0.00 or more, with all or none of its stray coupons taken off, is never
   refused for its discounts.
9. No unit of a sale is returned twice, and its returns never total more than it took.
10. Sales, less returns, plus the money reported as problems, equal all payments less all change and
    refunds, to the cent.
11. A RETURN never changes a sale, or whether a basket is one.
12. Each return's total is its net, less its overage, plus its tax and rounding, and its rounding is
    never more than 0.02 either way.
13. Whichever line endings a journal has, and however they're mixed, the books are the same.
14. A last line that's cut short never changes the books that a whole copy gives, apart from its own
    problem.

## Other rules
- Lines are ordered by their numbers, and baskets joined by their RESUMEs, so clocks needn't agree.
- A line that's given twice counts once. If two different lines have one number, neither is used.
- A basket with a missing or unreadable line is no sale, even if the rest balances. Its cash is still
  expected in the drawer, which is marked as having lines missing.
- Lines that are missing from the very start or end of a register's journal leave no gap, so they
  don't mark a drawer.
- An unreadable last line is reported, and marks no drawer either.
- A basket that's still open when its journal ends, or when the next basket begins, is no sale.
- An empty basket is no sale. One with nothing to pay counts where it was finished.
- A void that matches nothing is a problem, but the sale counts if it balances. It isn't reported in
  a basket that was canceled, never finished, or just noted as cut off with no payment of its own.
- A basket that a restart cuts off needs a payment to be a sale, even if it's free. Its money counts
  as handed back if all of the basket's transactions together have kept less than its total.
- A cut-off transaction that took no payment itself is the sale only if the basket has no other, and
  of several, the earliest by the clocks is. Otherwise it's just noted as cut off.
- It's also just noted as cut off if a CANCEL or POSTVOID, with or without a refund, canceled another
  transaction that leads back to its last payment, even one of 0.00. A RESUME leads back only to a
  transaction that was suspended or cut off.
- A basket that's rung up afresh and paid for again after a restart is a second sale.
- After a restart, only a RESUME of the cut-off transaction carries its payments over. One that names
  an earlier suspension goes on without them.
- A basket that was paid for at several registers counts at the last that took money. Each drawer
  expects just the cash that went into it.
- If a basket is resumed twice and paid for twice, a transaction with an END counts before one that a
  restart cut off, and then the earlier by the clocks. The other's money is a problem.
- A finished sale stands if its basket is resumed again and refunded, and the refund is reported as
  too much. Only a POSTVOID of its own transactions cancels it.
- A POSTVOID also cancels any transaction that resumed the one that it names.
- A RESUME or a POSTVOID may name a later transaction.
- A refund has to equal what the basket took, but may be in another tender.
- Discounts are matched to the items that are in the basket at the end. One falls on those of its
  items that are left. If none is, an offer lapses, and a coupon is stray, as README.md explains. A
  line can't tell which of several units with a code earned it, so it takes those with the most left
  to pay, even one that was scanned later.
- Discounts that name fewer items are spread first, and those on the whole basket last. Each is split
  by what's left to pay on its items. Odd cents go to the largest remainders, then to earlier items.
- If a discount doesn't fit on what's left, earlier ones that share its items make just enough room,
  by falling more on their other items. If that isn't enough, they're all spread afresh, largest
  first, with those on the whole basket still last.
- If neither order fits, the first is kept, with overage. A sale's overage is listed and noted in the
  order of spreading, and then come any stray coupons.
- A basket that balances neither way is reported at what it comes to without its stray coupons.
- A basket whose total, with tax, would be below 0.00 is no sale, whatever was handed back. The
  problem names the first discount that didn't fit when they were spread largest first.
- Cash that moves with no drawer open is a problem, and starts a drawer with a float of 0.00.
- An OPEN with no CLOSE before it starts a new drawer, and leaves the last one unclosed.
- A drawer that's over or short is shown as such, and doesn't change the exit code.

## Returns
- A RETURN may come from any register, whatever the clocks say, and belongs to no open basket.
- RETURN lines are taken, and listed, by time, then register, then number.
- Of the sale's unreturned units with its code, a return takes the one whose net plus TAX is nearest
  to what was handed back, if that's within 0.02, or failing that, the highest net. Ties go to the
  earliest scanned.
- Its tax is TAX, cut to what earlier returns have left of the sale's tax.
- It's due net plus tax, cut to what earlier returns' totals, with their rounding, have left of the
  sale's total. That cut is its overage, so a cent of earlier rounding may show as overage later.
- If what was handed back is within 0.02 of what's due, and no more than is left of the sale, that's
  its total, and the difference is its rounding. That holds even if nothing was handed back.
- Otherwise it has no rounding, its total is what's due, and the whole difference is a problem.
- A RETURN that finds no sale or no unit is refused, and any money that it handed back is reported as
  too much. So is one for a sale that a POSTVOID canceled, even later.
- An unchecked return has no description or rounding. Its total is what was handed back, its tax is
  the lesser of that and TAX, and its net is the rest.
- In telling whether a sale is older than the journals, a missing or unreadable line is no line. A
  number that two different lines have is one, even if both are training, though neither is used.
- A return's findings are placed at its RETURN line, before one that no drawer is open.
