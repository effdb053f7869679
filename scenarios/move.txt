# A database moves to another host. Its storage commands time out, and succeed later.
zones east
host h1 in east slots 2
host h2 in east slots 2
disk data in east
service db uses data

run db on h1
at 30s slow data 12s
at 30s move db to h2
