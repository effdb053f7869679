zones east
host h1 in east slots 1
host h2 in east slots 1
disk data in east
service db uses data

run db on h1
at 20s move db to h2
