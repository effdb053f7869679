# Each host is unsuitable for its own reason, until one is undrained.
zones east west
storage takes 3s to 3s
host h1 in east slots 1
host h2 in west slots 4
host h3 in east slots 2
disk data in east west
disk log in east
service db uses data log
drain h3
run db anywhere
at 10s explain
at 20s undrain h3
