2027-01-05 13:30-13:48 Acme
2027-01-05 13:50-14:15 Birch
2027-01-06 11:05-11:20 -
