# A take-back is repeated until power answers, and the host's services stay.
zones z
host h1 in z slots 2
host h2 in z slots 2
disk data in z
service db uses data
service cache
service web
storage takes 3s to 3s
run db anywhere
run cache on h1
at 30s cut h1
at 30s crash power
at 80s heal h1
at 90s run web on h1
at 123s restart power
at 124s explain
