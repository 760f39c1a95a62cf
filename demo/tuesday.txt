# Bill was away. Hemi passed his limit. Tui sheared none in the third run, and then left.
Aroha:    59 55 54 53
Bill:      -  -  -  -
Hemi:     62 73 58 58
Mary Ann: 42 43 41 40 = 166
Sione:    50 50 49 46
Tui:      18 19  0  -
