# A member that's held back keeps no slot.
zones z
host h1 in z slots 2
host h2 in z slots 1
disk d1 in z
disk d2 in z
disk pages in z
service db1 uses d1
service db2 uses d2
service web uses pages
group pg needs 1 of db1 db2
storage takes 3s to 3s
run db1 on h1
run web on h1
at 20s run db1 anywhere
at 20s run web anywhere
at 30s drain h1
