# A run on a lossy network goes on until its service has started.
zones z
host h1 in z slots 1
disk data in z
service db uses data
storage takes 3s to 3s
lose 50%
run db on h1
