    0s  WORLD      storage takes 3s to 3s
    0s  OPERATOR   run db1 anywhere
    0s  OPERATOR   run db2 anywhere
    0s  OPERATOR   run db3 anywhere
    0s  scheduler  places db1#1 on h1, taking 1 slot
    0s  scheduler  places db2#1 on h1, taking 1 slot
    0s  scheduler  places db3#1 on h1, taking 1 slot
    1s  attacher   sends attach(d1, h1)
    1s  attacher   sends attach(d2, h1)
    1s  attacher   sends attach(d3, h1)
    2s  storage    begins attach(d1, h1)
    2s  storage    begins attach(d2, h1)
    2s  storage    begins attach(d3, h1)
    5s  storage    finishes attach(d1, h1)
    5s  storage    finishes attach(d2, h1)
    5s  storage    finishes attach(d3, h1)
    6s  attacher   confirms attach(d1, h1)
    6s  attacher   confirms attach(d2, h1)
    6s  attacher   confirms attach(d3, h1)
    7s  scheduler  tells h1 to run db1#1: all its disks are attached
    7s  scheduler  tells h1 to run db2#1: all its disks are attached
    7s  scheduler  tells h1 to run db3#1: all its disks are attached
    8s  h1         mounts d1
    8s  h1         mounts d2
    8s  h1         mounts d3
    9s  h1         starts db1
    9s  h1         starts db2
    9s  h1         starts db3
   10s  scheduler  learns that db1#1 is running on h1
   10s  scheduler  learns that db2#1 is running on h1
   10s  scheduler  learns that db3#1 is running on h1
   30s  OPERATOR   drain h1
   30s  scheduler  tells h1 to stop db1#1
   30s  scheduler  holds db2 back until pg can spare it
   30s  scheduler  holds db3 back until pg can spare it
   31s  h1         stops db1
   32s  h1         unmounts d1
   33s  scheduler  orders db1#1 detached from h1, where none of its disks is mounted
   34s  attacher   sends detach(d1, h1)
   35s  storage    begins detach(d1, h1)
   36s  OPERATOR   explain

At 36s, 3 services are waiting.
  db1 is not running, and is wanted anywhere
    waits for storage to confirm detach(d1, h1) [in progress]
  db2 is running on h1, and is wanted anywhere
    waits for pg to spare it: can't count on db1
  db3 is running on h1, and is wanted anywhere
    waits for pg to spare it: can't count on db1
  pg has 2 of 3 running and needs 2: short for 0s in all
  h1 has 0 of 3 slots free, and holds d1 (detaching), d2, d3
  h2 has 4 of 4 slots free

   38s  storage    finishes detach(d1, h1)
   39s  attacher   confirms detach(d1, h1)
   40s  scheduler  ends db1#1, freeing 1 slot on h1
   40s  scheduler  places db1#2 on h2, taking 1 slot
   41s  attacher   sends attach(d1, h2)
   42s  storage    begins attach(d1, h2)
   45s  storage    finishes attach(d1, h2)
   46s  attacher   confirms attach(d1, h2)
   47s  scheduler  tells h2 to run db1#2: all its disks are attached
   48s  h2         mounts d1
   49s  h2         starts db1
   50s  scheduler  learns that db1#2 is running on h2
   50s  scheduler  tells h1 to stop db2#1
   51s  h1         stops db2
   52s  h1         unmounts d2
   53s  scheduler  orders db2#1 detached from h1, where none of its disks is mounted
   54s  attacher   sends detach(d2, h1)
   55s  storage    begins detach(d2, h1)
   58s  storage    finishes detach(d2, h1)
   59s  attacher   confirms detach(d2, h1)
   60s  scheduler  ends db2#1, freeing 1 slot on h1
   60s  scheduler  places db2#2 on h2, taking 1 slot
   61s  attacher   sends attach(d2, h2)
   62s  storage    begins attach(d2, h2)
   65s  storage    finishes attach(d2, h2)
   66s  attacher   confirms attach(d2, h2)
   67s  scheduler  tells h2 to run db2#2: all its disks are attached
   68s  h2         mounts d2
   69s  h2         starts db2
   70s  scheduler  learns that db2#2 is running on h2
   70s  scheduler  tells h1 to stop db3#1
   71s  h1         stops db3
   72s  h1         unmounts d3
   73s  scheduler  orders db3#1 detached from h1, where none of its disks is mounted
   74s  attacher   sends detach(d3, h1)
   75s  storage    begins detach(d3, h1)
   78s  storage    finishes detach(d3, h1)
   79s  attacher   confirms detach(d3, h1)
   80s  scheduler  ends db3#1, freeing 1 slot on h1
   80s  scheduler  places db3#2 on h2, taking 1 slot
   81s  attacher   sends attach(d3, h2)
   82s  storage    begins attach(d3, h2)
   85s  storage    finishes attach(d3, h2)
   86s  attacher   confirms attach(d3, h2)
   87s  scheduler  tells h2 to run db3#2: all its disks are attached
   88s  h2         mounts d3
   89s  h2         starts db3
   90s  scheduler  learns that db3#2 is running on h2

At 95s, no service is waiting.
  db1 is running on h2, as wanted
  db2 is running on h2, as wanted
  db3 is running on h2, as wanted
  pg has 3 of 3 running and needs 2: short for 0s in all
  h1 has 3 of 3 slots free
  h2 has 1 of 4 slots free, and holds d1, d2, d3
