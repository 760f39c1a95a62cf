date: 2027-01-04
Aroha: 58 55 56 52
Bill:   -  -  -  -
Tui:   17 19 18 16
