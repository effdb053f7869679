# A rolling upgrade. Each host in turn is drained, rebooted and let back in. pg always keeps two
# replicas running, each on a host of its own, and the fourth host is the spare.
zones east
host h1 in east slots 1
host h2 in east slots 1
host h3 in east slots 1
host h4 in east slots 1
disk d1 in east
disk d2 in east
disk d3 in east
service db1 uses d1
service db2 uses d2
service db3 uses d3
group pg needs 2 of db1 db2 db3
spread pg by host

run db1 anywhere
run db2 anywhere
run db3 anywhere

at 30s drain h1
at 45s crash h1
at 46s restart h1
at 47s undrain h1

at 48s drain h2    # db1 is still moving, so db2 is held back
at 50s explain
at 90s crash h2
at 91s restart h2
at 92s undrain h2

at 2m drain h3
at 150s crash h3
at 151s restart h3
at 152s undrain h3

at 3m drain h4
at 210s crash h4
at 211s restart h4
at 212s undrain h4
