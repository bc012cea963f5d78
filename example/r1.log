2027-01-08T08:00:00 R1 1 OPEN 100.00
2027-01-08T09:14:02 R1 2 BEGIN
2027-01-08T09:14:05 R1 3 SCAN 1001 5.99 Shampoo
2027-01-08T09:14:08 R1 4 SCAN 1002 4.49 Conditioner
2027-01-08T09:14:08 R1 5 OFFER HAIR 2.00 1001 1002
2027-01-08T09:14:11 R1 6 SCAN 1002 4.49 Conditioner
2027-01-08T09:14:11 R1 7 OFFER HAIR 4.49 1001 1002 1002
2027-01-08T09:14:15 R1 8 SCAN 2001 1.25 Gum
2027-01-08T09:14:40 R1 9 SUSPEND
2027-01-08T09:20:00 R1 10 TRAINING BEGIN
2027-01-08T09:20:04 R1 11 TRAINING SCAN 2001 1.25 Gum
2027-01-08T09:20:09 R1 12 TRAINING PAY cash 1.25
2027-01-08T09:20:10 R1 13 TRAINING END
2027-01-08T10:02:00 R1 14 BEGIN
2027-01-08T10:02:03 R1 15 SCAN 3001 8.00 Aspirin
2027-01-08T10:02:20 R1 16 PAY cash 10.00
2027-01-08T10:02:22 R1 17 CHANGE 2.00
2027-01-08T10:02:23 R1 18 END
2027-01-08T17:00:00 R1 19 CLOSE 107.75
