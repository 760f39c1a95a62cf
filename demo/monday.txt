Aroha:    58 55 56 52
Bill:     47 49 44 43
Hemi:     61 60 57 58
Mary Ann: 42 44 41 39
Sione:    51 50 48 47
Tui:      17 19 18 16
