# A running service keeps its slot if its move makes room for one that's down.
zones z
storage takes 3s to 3s
host h1 in z slots 1
host h2 in z slots 1
disk A in z
disk B in z
disk C in z
service a uses A
service b uses B
service c uses C
run a anywhere
run b anywhere
at 30s slow B 20s
at 30s stop b
at 30s move a to h2
at 40s run c anywhere
