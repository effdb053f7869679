# A host that's silent at its deadline is turned off.
zones east
storage takes 3s to 3s
host h1 in east slots 1
host h2 in east slots 1
disk data in east
service db uses data
run db on h1
at 20s cut h1
at 22s drain h1 within 1m
