    0s  WORLD      storage takes 3s to 3s
    0s  OPERATOR   run db1 anywhere
    0s  OPERATOR   run db2 anywhere
    0s  scheduler  places db1#1 on h1, taking 1 slot
    0s  scheduler  places db2#1 on h1, taking 1 slot
    1s  attacher   sends attach(d1, h1)
    1s  attacher   sends attach(d2, h1)
    2s  storage    begins attach(d1, h1)
    2s  storage    begins attach(d2, h1)
    5s  storage    finishes attach(d1, h1)
    5s  storage    finishes attach(d2, h1)
    6s  attacher   confirms attach(d1, h1)
    6s  attacher   confirms attach(d2, h1)
    7s  scheduler  tells h1 to run db1#1: all its disks are attached
    7s  scheduler  tells h1 to run db2#1: all its disks are attached
    8s  h1         mounts d1
    8s  h1         mounts d2
    9s  h1         starts db1
    9s  h1         starts db2
   10s  scheduler  learns that db1#1 is running on h1
   10s  scheduler  learns that db2#1 is running on h1
   30s  WORLD      crash h1
   40s  OPERATOR   explain

At 40s, 2 services are waiting.
  db1 is not running, and is wanted anywhere
    waits for the scheduler to notice that h1 lost power [h1 is down]
  db2 is not running, and is wanted anywhere
    waits for the scheduler to notice that h1 lost power [h1 is down]
  pg has 0 of 2 running and needs 1: short for 11s in all
  h1 has 0 of 2 slots free, and holds d1, d2 [h1 is down]
  h2 has 3 of 3 slots free

   56s  scheduler  has had no heartbeat from h1 for 30s
   56s  scheduler  tells h1 to stop db1#1
   56s  scheduler  tells h1 to stop db2#1
   71s  scheduler  asks to turn h1 off: db1#1 may still be running
   71s  scheduler  asks to turn h1 off: db2#1 may still be running
   73s  scheduler  learns that h1 is off
   73s  scheduler  orders db1#1 detached BY FORCE: h1 is confirmed unable to write
   73s  scheduler  orders db2#1 detached BY FORCE: h1 is confirmed unable to write
   74s  attacher   sends force_detach(d1, h1)
   74s  attacher   sends force_detach(d2, h1)
   75s  storage    begins force_detach(d1, h1)
   75s  storage    begins force_detach(d2, h1)
   78s  storage    finishes force_detach(d1, h1)
   78s  storage    finishes force_detach(d2, h1)
   79s  attacher   confirms force_detach(d1, h1)
   79s  attacher   confirms force_detach(d2, h1)
   80s  scheduler  ends db1#1, freeing 1 slot on h1
   80s  scheduler  ends db2#1, freeing 1 slot on h1
   80s  scheduler  places db1#2 on h2, taking 1 slot
   80s  scheduler  places db2#2 on h2, taking 1 slot
   81s  attacher   sends attach(d1, h2)
   81s  attacher   sends attach(d2, h2)
   82s  storage    begins attach(d1, h2)
   82s  storage    begins attach(d2, h2)
   85s  storage    finishes attach(d1, h2)
   85s  storage    finishes attach(d2, h2)
   86s  attacher   confirms attach(d1, h2)
   86s  attacher   confirms attach(d2, h2)
   87s  scheduler  tells h2 to run db1#2: all its disks are attached
   87s  scheduler  tells h2 to run db2#2: all its disks are attached
   88s  h2         mounts d1
   88s  h2         mounts d2
   89s  h2         starts db1
   89s  h2         starts db2
   90s  scheduler  learns that db1#2 is running on h2
   90s  scheduler  learns that db2#2 is running on h2

At 100s, no service is waiting.
  db1 is running on h2, as wanted
  db2 is running on h2, as wanted
  pg has 2 of 2 running and needs 1: short for 59s in all
  h1 has 2 of 2 slots free [h1 is down]
  h2 has 1 of 3 slots free, and holds d1, d2
