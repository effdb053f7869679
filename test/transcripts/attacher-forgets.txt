# An attacher crashes with an attach on its way, which storage later refuses.
zones z
storage takes 3s to 3s
host h1 in z slots 1
host h2 in z slots 1
disk data in z
service db uses data
lag storage 1m
run db on h1
at 2s lag storage 0s
at 3s crash attacher
at 4s move db to h2
at 10s explain
at 12s restart attacher
