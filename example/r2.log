2027-01-08T08:00:00 R2 1 OPEN 100.00
2027-01-08T09:25:30 R2 2 RESUME R1#2
2027-01-08T09:25:36 R2 3 VOID 1002 4.49
2027-01-08T09:25:36 R2 4 OFFER HAIR 2.00 1001 1002
2027-01-08T09:25:41 R2 5 COUPON M25 0.25 2001
2027-01-08T09:25:45 R2 6 TAX 0.59
2027-01-08T09:25:58 R2 7 PAY cash 20.00
2027-01-08T09:26:01 R2 8 CHANGE 9.93
2027-01-08T09:26:02 R2 9 END
2027-01-08T10:15:00 R2 10 POSTVOID R1#14 cash 8.00
2027-01-08T17:00:00 R2 11 CLOSE 102.07
