# Bill is still away.
date: 2027-01-05
Aroha: 59 55 55 52 = 221
Bill:   -  -  -  -
Tui:   17 19 18 17
