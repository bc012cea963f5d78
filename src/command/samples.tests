// Events that several of the command's tests share, for `journal`.

pub const discounted_sale =
  "OPEN 50.00; BEGIN; SCAN A 3.00 Soap; SCAN B 1.00; OFFER X 1.00 A B; COUPON C 0.25 A;"
    + "TAX 0.20; PAY gift 1.00; PAY cash 5.00; CHANGE 3.05; END; CLOSE 51.90"

// Every event, with and without the fields that it may leave out.
pub const every_event =
  "OPEN 50.00; BEGIN; SCAN A1 3.00 Caf\u{e9} soap; SCAN B1 1.00; SCAN B1 1.00; VOID B1 1.00;"
    + "OFFER X1 1.00 A1 B1; COUPON C1 0.25 A1; COUPON C2 0.50; VOIDCOUPON C2; SUSPEND; RESUME R1#02;"
    + "TAX 0.20; PAY cash 5.00; CHANGE 2.05; END; RETURN R1#12 B1 0.00 cash 0.70 card 0.03;"
    + "BEGIN; PAY cash 2.00; CANCEL cash 1.00 card 1.00; BEGIN; PAY cash 2.00; RESTART;"
    + "POSTVOID R1#21 cash 1.00 card 1.00; PAIDIN 1.00 found; PAIDOUT 2.00 window cleaner; NOSALE;"
    + "DROP 10.00; TRAINING SCAN A1 3.00; CLOSE 40.25; OPEN 10.00; CLOSE"
