LUZUOsMm1uB
SJM3qexvdfc4

N2rvGB691
KfcC0
db81CeOTm9k4
SJM3qexvdfc4
