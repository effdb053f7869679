# An attach for h1, and later an order to run on h2, are held up until db is running on h3.
zones east
host h1 in east slots 1
host h2 in east slots 1
host h3 in east slots 1
disk data in east
service db uses data

storage takes 3s to 3s
lag storage 90s
run db on h1
at 5s lag storage 0s
at 5s lag h2 90s
at 5s move db to h2
at 25s lag h2 0s
at 25s move db to h3
