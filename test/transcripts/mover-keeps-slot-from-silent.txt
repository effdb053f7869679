# A service that has stopped for a slot keeps it from one on a silent host.
zones z
storage takes 3s to 3s
host h1 in z slots 1
host h2 in z slots 1
host h3 in z slots 1
disk A in z
disk C in z
service a uses A
service c uses C
run a anywhere
run c anywhere
at 30s slow A 20s
at 30s crash h2
at 50s drain h1
