# A drain moves a group's members one at a time.
zones z
host h1 in z slots 3
host h2 in z slots 4
disk d1 in z
disk d2 in z
disk d3 in z
service db1 uses d1
service db2 uses d2
service db3 uses d3
group pg needs 2 of db1 db2 db3
storage takes 3s to 3s
run db1 anywhere
run db2 anywhere
run db3 anywhere
at 30s drain h1
at 36s explain
