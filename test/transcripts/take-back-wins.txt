# A request that has been taken back is refused.
zones z
host h1 in z slots 2
host h2 in z slots 2
disk data in z
service db uses data
service web
storage takes 3s to 3s
run db anywhere
at 30s cut h1
at 30s lag power 2m
at 75s lag power 0s
at 80s heal h1
at 150s run web on h1
