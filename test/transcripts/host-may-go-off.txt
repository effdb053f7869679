# A member whose host may still be turned off isn't counted on.
zones z
host h1 in z slots 2
host h2 in z slots 2
host h3 in z slots 2
disk d1 in z
disk d2 in z
service db1 uses d1
service db2 uses d2
service web
group pg needs 1 of db1 db2
storage takes 3s to 3s
run db1 on h1
run db2 on h2
run web on h1
at 30s cut h1
at 30s crash power
at 58s stop web
at 77s heal h1
at 85s move db2 to h3
at 90s restart power
