# A swap that its group can't spare doesn't begin.
zones z
host h1 in z slots 1
host h2 in z slots 1
disk d1 in z
disk d2 in z
service db1 uses d1
service db2 uses d2
group pg needs 1 of db1 db2
storage takes 3s to 3s
run db1 on h1
run db2 on h2
at 30s move db1 to h2
at 30s move db2 to h1
