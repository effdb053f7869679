# A service that's taken off takes the slot that a running one is waiting for.
zones z
storage takes 3s to 3s
host h1 in z slots 1
host h2 in z slots 1
host h3 in z slots 1
disk A in z
disk B in z
disk C in z
service a uses A
service b uses B
service c uses C
run a anywhere
run b anywhere
run c anywhere
at 30s slow B 20s
at 30s stop b
at 30s drain h1
at 40s drain h3 within 0s
