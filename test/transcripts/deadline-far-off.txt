# A run goes on to a deadline that's hours after its script.
zones east
storage takes 3s to 3s
host h1 in east slots 1
disk data in east
service db uses data
run db anywhere
at 20s drain h1 within 1m
at 30s drain h1 within 2h
