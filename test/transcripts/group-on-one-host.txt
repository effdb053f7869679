# The report says for how long a group was short.
zones z
host h1 in z slots 2
host h2 in z slots 3
disk d1 in z
disk d2 in z
service db1 uses d1
service db2 uses d2
group pg needs 1 of db1 db2
storage takes 3s to 3s
run db1 anywhere
run db2 anywhere
at 30s crash h1
at 40s explain
