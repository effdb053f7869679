    0s  WORLD      storage takes 3s to 3s
    0s  OPERATOR   run db1 anywhere
    0s  OPERATOR   run db2 anywhere
    0s  OPERATOR   explain
    0s  scheduler  places db1#1 on h1, taking 1 slot
    0s  scheduler  places db2#1 on h2, taking 1 slot

At 0s, 2 services are waiting.
  db1 is not running, and is wanted anywhere
    waits for the attacher to answer attach(db1#1, h1)
  db2 is not running, and is wanted anywhere
    waits for the attacher to answer attach(db2#1, h2)
  db3 is not running, as wanted
  pg has 0 of 3 running and needs 2: never had enough
  h1 has 3 of 4 slots free, and holds d1 (attaching)
  h2 has 3 of 4 slots free, and holds d2 (attaching)

    1s  attacher   sends attach(d1, h1)
    1s  attacher   sends attach(d2, h2)
    2s  storage    begins attach(d1, h1)
    2s  storage    begins attach(d2, h2)
    5s  storage    finishes attach(d1, h1)
    5s  storage    finishes attach(d2, h2)
    6s  attacher   confirms attach(d1, h1)
    6s  attacher   confirms attach(d2, h2)
    7s  scheduler  tells h1 to run db1#1: all its disks are attached
    7s  scheduler  tells h2 to run db2#1: all its disks are attached
    8s  h1         mounts d1
    8s  h2         mounts d2
    9s  h1         starts db1
    9s  h2         starts db2
   10s  scheduler  learns that db1#1 is running on h1
   10s  scheduler  learns that db2#1 is running on h2
   20s  OPERATOR   run db3 on h1
   20s  scheduler  finds no suitable host for db3
   30s  OPERATOR   stop db1
   30s  scheduler  tells h1 to stop db1#1
   31s  h1         stops db1
   32s  h1         unmounts d1
   33s  scheduler  orders db1#1 detached from h1, where none of its disks is mounted
   34s  attacher   sends detach(d1, h1)
   35s  OPERATOR   explain
   35s  storage    begins detach(d1, h1)

At 35s, 2 services are waiting.
  db1 is not running, and is wanted stopped
    waits for storage to confirm detach(d1, h1) [in progress]
  db2 is running on h2, as wanted
  db3 is not running, and is wanted on h1
    waits for a suitable host
      h1: too close to db1
  pg has 1 of 3 running and needs 2: short for 5s in all
  h1 has 3 of 4 slots free, and holds d1 (detaching)
  h2 has 3 of 4 slots free, and holds d2

   38s  storage    finishes detach(d1, h1)
   39s  attacher   confirms detach(d1, h1)
   40s  scheduler  ends db1#1, freeing 1 slot on h1
   40s  scheduler  places db3#1 on h1, taking 1 slot
   41s  attacher   sends attach(d3, h1)
   42s  storage    begins attach(d3, h1)
   45s  storage    finishes attach(d3, h1)
   46s  attacher   confirms attach(d3, h1)
   47s  scheduler  tells h1 to run db3#1: all its disks are attached
   48s  h1         mounts d3
   49s  h1         starts db3
   50s  scheduler  learns that db3#1 is running on h1

At 55s, no service is waiting.
  db1 is not running, as wanted
  db2 is running on h2, as wanted
  db3 is running on h1, as wanted
  pg has 2 of 3 running and needs 2: short for 18s in all
  h1 has 3 of 4 slots free, and holds d3
  h2 has 3 of 4 slots free, and holds d2
