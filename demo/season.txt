# An agreement with dates, for the tally book.
periods: 4
change: 5
start: 2027-01-04

shearer: Aroha 35..70
shearer: Bill 30..65
shearer: Tui 5..30
