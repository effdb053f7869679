# A service on a silent host gets the only slot before a running one.
zones z
storage takes 3s to 3s
host h1 in z slots 1
host h2 in z slots 1
host h3 in z slots 1
disk A in z
disk C in z
service a uses A
service c uses C
drain h3
run a anywhere
run c anywhere
at 30s drain h1
at 30s crash h2
at 2m undrain h3
