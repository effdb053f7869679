# A member that's started takes the zone that a running one is waiting for.
zones east west
storage takes 3s to 3s
host e1 in east slots 1
host w1 in west slots 1
host w2 in west slots 1
disk A in east west
service a uses A
disk B in east west
service b uses B
disk C in east west
service c uses C
group pg needs 0 of a c
spread pg by zone
run a on e1
run b on w1
at 20s slow B 10s
at 20s stop b
at 20s move a to w1
at 25s run c on w2
