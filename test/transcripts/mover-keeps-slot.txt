# A service that has stopped for a free slot gets it.
zones z
host h1 in z slots 1
host h2 in z slots 2
disk data in z
disk logs in z
disk pages in z
service db uses data
service old uses logs
service web uses pages
storage takes 3s to 3s
run db on h1
run old on h2
at 20s slow logs 50m
at 20s stop old
at 30s move db to h2
at 33s run web on h2
