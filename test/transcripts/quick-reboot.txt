# A host reboots before it's found silent, and its service is started there again.
zones z
storage takes 3s to 3s
host h1 in z slots 2
disk data in z
disk log in z
service db uses data log
run db anywhere
at 21s crash h1
at 22s restart h1
at 24s explain
