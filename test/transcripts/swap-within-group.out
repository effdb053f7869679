    0s  WORLD      storage takes 3s to 3s
    0s  OPERATOR   run db1 on h1
    0s  OPERATOR   run db2 on h2
    0s  scheduler  places db1#1 on h1, taking 1 slot
    0s  scheduler  places db2#1 on h2, taking 1 slot
    1s  attacher   sends attach(d1, h1)
    1s  attacher   sends attach(d2, h2)
    2s  storage    begins attach(d1, h1)
    2s  storage    begins attach(d2, h2)
    5s  storage    finishes attach(d1, h1)
    5s  storage    finishes attach(d2, h2)
    6s  attacher   confirms attach(d1, h1)
    6s  attacher   confirms attach(d2, h2)
    7s  scheduler  tells h1 to run db1#1: all its disks are attached
    7s  scheduler  tells h2 to run db2#1: all its disks are attached
    8s  h1         mounts d1
    8s  h2         mounts d2
    9s  h1         starts db1
    9s  h2         starts db2
   10s  scheduler  learns that db1#1 is running on h1
   10s  scheduler  learns that db2#1 is running on h2
   30s  OPERATOR   move db1 to h2
   30s  OPERATOR   move db2 to h1
   30s  scheduler  holds db1 back until pg can spare it
   30s  scheduler  holds db2 back until pg can spare it

At 60s, 2 services are waiting.
  db1 is running on h1, and is wanted on h2
    waits for pg to spare it: can't count on db2
  db2 is running on h2, and is wanted on h1
    waits for pg to spare it: can't count on db1
  pg has 2 of 2 running and needs 1: short for 0s in all
  h1 has 0 of 1 slot free, and holds d1
  h2 has 0 of 1 slot free, and holds d2
