# A scheduler that was down reaches the deadline when it restarts.
zones east
storage takes 3s to 3s
host h1 in east slots 1
disk data in east
service db uses data
run db anywhere
at 20s drain h1 within 10s
at 25s crash scheduler
at 43s restart scheduler
