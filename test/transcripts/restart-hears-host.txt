# A restarted scheduler spares a host that healed while it was down.
zones z
host h1 in z slots 2
host h2 in z slots 2
disk data in z
service db uses data
storage takes 3s to 3s
run db anywhere
at 30s cut h1
at 60s crash scheduler
at 70s heal h1
at 2m restart scheduler
