# A member waits until another's placement on its host has ended.
zones z
host h1 in z slots 4
host h2 in z slots 4
disk d1 in z
disk d2 in z
disk d3 in z
service db1 uses d1
service db2 uses d2
service db3 uses d3
group pg needs 2 of db1 db2 db3
spread pg by host
storage takes 3s to 3s
run db1 anywhere
run db2 anywhere
explain
at 20s run db3 on h1
at 30s stop db1
at 35s explain
