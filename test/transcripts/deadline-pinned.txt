# A pinned service is taken off at the deadline.
zones east
storage takes 3s to 3s
host h1 in east slots 2
host h2 in east slots 4
disk data in east
service db uses data
disk pages in east
service web uses pages
run db on h1
run web anywhere
at 20s drain h1 within 30s
at 49s explain
