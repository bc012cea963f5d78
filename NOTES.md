# Notes

## Open questions
- **What do the real journals look like?** SPEC.md gives no format, so this program defines one.
  Another vendor's journals would need converting to it.
- **Is a basket sold if a restart cuts it off after it was paid for?** Here it is, if the money
  matches to the cent. If the cashier then rings it up afresh and is paid again, that's a second sale.
- **Where does a basket count if two registers each took part of the payment?** Here, at the one
  that took the last payment. Each drawer expects just the cash that went into it.
- **May a coupon be worth more than its items?** Here it may not: the basket is reported and left
  out of the sales, since the rest would have to come off items that didn't earn it.
- **Are there returns?** SPEC.md names none, so only a whole sale can be canceled.

## Rules that must always hold
1. Each completed sale equals its payments minus change, to the cent.
2. A resumed basket counts once, at the register that took payment.
3. A void cancels only one earlier matching item.
4. Training sales count for nothing, in the sales or in a drawer.
5. A discount comes off only the items that earned it, adds up to the cent, and takes no item below
   zero.
6. A drawer is expected to hold its float, plus the cash that went into it, less the cash that came
   out.
7. No money goes missing silently: whatever a basket took is in a sale, was handed back, or is
   reported.
