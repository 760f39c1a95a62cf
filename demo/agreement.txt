# Both ends keep a copy of this file.
periods: 4
change: 5
length: 160

shearer: Aroha 35..70
shearer: Bill 30..65
shearer: Hemi 35..70
shearer: Mary Ann 25..60
shearer: Sione 30..65
shearer: Tui 5..30
