# The running member of a swap that's called off joins no other, until its partner is moved.
zones z
storage takes 3s to 3s
host h1 in z slots 1
host h2 in z slots 1
host h3 in z slots 1
disk A in z
service a uses A
disk B in z
service b uses B
disk C in z
service c uses C
run a on h1
run b on h2
run c on h3
at 20s move a to h2
at 20s move b to h1
at 25s move b to h3
at 25s move c to h2
at 40s explain
at 45s move a to h1
