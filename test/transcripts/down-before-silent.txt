# A service that's down goes before one on a silent host.
zones z
storage takes 3s to 3s
host h1 in z slots 1
host h2 in z slots 1
disk A in z
disk C in z
service a uses A
service c uses C
drain h2
run a anywhere
at 30s cut h1
at 1m run c anywhere
at 2m undrain h2
