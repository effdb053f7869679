# A service with two disks takes the slots of two that are waiting, and the third keeps its own.
zones z
storage takes 3s to 3s
host h1 in z slots 3
host h2 in z slots 3
disk A in z
service a uses A
disk B in z
service b uses B
disk C in z
service c uses C
disk X in z
disk Y in z
disk Z in z
service old uses X Y Z
disk data in z
disk log in z
service db uses data log
run a on h1
run b on h1
run c on h1
run old on h2
at 20s slow Z 10s
at 20s stop old
at 20s move a to h2
at 20s move b to h2
at 20s move c to h2
at 25s run db on h2
at 25s explain
