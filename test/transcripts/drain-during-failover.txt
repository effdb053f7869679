# A drain waits for a member that's failing over.
zones a b c
host a1 in a slots 3
host a2 in a slots 3
host b1 in b slots 3
host b2 in b slots 3
host c1 in c slots 3
disk d1 in a b c
disk d2 in a b c
disk d3 in a b c
service db1 uses d1
service db2 uses d2
service db3 uses d3
group pg needs 2 of db1 db2 db3
spread pg by zone
storage takes 3s to 3s
run db1 anywhere
run db2 anywhere
run db3 anywhere
at 30s crash a1
at 60s drain b1
at 65s explain
