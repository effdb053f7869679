# A member keeps its turn in a swap when its group can spare one more.
zones z
storage takes 3s to 3s
host h1 in z slots 2
host h2 in z slots 3
host h3 in z slots 2
disk A in z
disk B in z
disk C in z
disk D in z
disk E in z
disk F in z
disk G in z
service a uses A
service b uses B
service c uses C
service d uses D
service e uses E
service f uses F
service g uses G
group pg needs 3 of b c d e g
run a on h2
run b on h3
run c on h3
run e on h1
run f on h2
run g on h1
at 30s run d on h2
at 30s move c to h2
at 30s move e to h3
at 30s move f to h1
at 33s move a to h3
at 33s move b to h2
at 33s move g to h2
