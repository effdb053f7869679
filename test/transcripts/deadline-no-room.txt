# A service that's taken off at a deadline is placed once there's room.
zones east
storage takes 3s to 3s
host h1 in east slots 1
host h2 in east slots 1
disk data in east
service db uses data
disk pages in east
service web uses pages
run db anywhere
run web on h2
at 20s drain h1 within 10s
at 45s explain
at 50s stop web
