    0s  WORLD      storage takes 3s to 3s
    0s  OPERATOR   run db1 anywhere
    0s  OPERATOR   run db2 anywhere
    0s  OPERATOR   run db3 anywhere
    0s  scheduler  places db1#1 on a1, taking 1 slot
    0s  scheduler  places db2#1 on b1, taking 1 slot
    0s  scheduler  places db3#1 on c1, taking 1 slot
    1s  attacher   sends attach(d1, a1)
    1s  attacher   sends attach(d2, b1)
    1s  attacher   sends attach(d3, c1)
    2s  storage    begins attach(d1, a1)
    2s  storage    begins attach(d2, b1)
    2s  storage    begins attach(d3, c1)
    5s  storage    finishes attach(d1, a1)
    5s  storage    finishes attach(d2, b1)
    5s  storage    finishes attach(d3, c1)
    6s  attacher   confirms attach(d1, a1)
    6s  attacher   confirms attach(d2, b1)
    6s  attacher   confirms attach(d3, c1)
    7s  scheduler  tells a1 to run db1#1: all its disks are attached
    7s  scheduler  tells b1 to run db2#1: all its disks are attached
    7s  scheduler  tells c1 to run db3#1: all its disks are attached
    8s  a1         mounts d1
    8s  b1         mounts d2
    8s  c1         mounts d3
    9s  a1         starts db1
    9s  b1         starts db2
    9s  c1         starts db3
   10s  scheduler  learns that db1#1 is running on a1
   10s  scheduler  learns that db2#1 is running on b1
   10s  scheduler  learns that db3#1 is running on c1
   30s  WORLD      crash a1
   56s  scheduler  has had no heartbeat from a1 for 30s
   56s  scheduler  tells a1 to stop db1#1
   60s  OPERATOR   drain b1
   60s  scheduler  holds db2 back until pg can spare it
   65s  OPERATOR   explain

At 65s, 2 services are waiting.
  db1 is not running, and is wanted anywhere
    waits for a1 to confirm the stop, or for that to time out: it's silent [a1 is down]
  db2 is running on b1, and is wanted anywhere
    waits for pg to spare it: can't count on db1
  db3 is running on c1, as wanted
  pg has 2 of 3 running and needs 2: short for 0s in all
  a1 has 2 of 3 slots free, and holds d1 [a1 is down]
  a2 has 3 of 3 slots free
  b1 has 2 of 3 slots free, and holds d2
  b2 has 3 of 3 slots free
  c1 has 2 of 3 slots free, and holds d3

   71s  scheduler  asks to turn a1 off: db1#1 may still be running
   73s  scheduler  learns that a1 is off
   73s  scheduler  orders db1#1 detached BY FORCE: a1 is confirmed unable to write
   74s  attacher   sends force_detach(d1, a1)
   75s  storage    begins force_detach(d1, a1)
   78s  storage    finishes force_detach(d1, a1)
   79s  attacher   confirms force_detach(d1, a1)
   80s  scheduler  ends db1#1, freeing 1 slot on a1
   80s  scheduler  places db1#2 on a2, taking 1 slot
   81s  attacher   sends attach(d1, a2)
   82s  storage    begins attach(d1, a2)
   85s  storage    finishes attach(d1, a2)
   86s  attacher   confirms attach(d1, a2)
   87s  scheduler  tells a2 to run db1#2: all its disks are attached
   88s  a2         mounts d1
   89s  a2         starts db1
   90s  scheduler  learns that db1#2 is running on a2
   90s  scheduler  tells b1 to stop db2#1
   91s  b1         stops db2
   92s  b1         unmounts d2
   93s  scheduler  orders db2#1 detached from b1, where none of its disks is mounted
   94s  attacher   sends detach(d2, b1)
   95s  storage    begins detach(d2, b1)
   98s  storage    finishes detach(d2, b1)
   99s  attacher   confirms detach(d2, b1)
  100s  scheduler  ends db2#1, freeing 1 slot on b1
  100s  scheduler  places db2#2 on b2, taking 1 slot
  101s  attacher   sends attach(d2, b2)
  102s  storage    begins attach(d2, b2)
  105s  storage    finishes attach(d2, b2)
  106s  attacher   confirms attach(d2, b2)
  107s  scheduler  tells b2 to run db2#2: all its disks are attached
  108s  b2         mounts d2
  109s  b2         starts db2
  110s  scheduler  learns that db2#2 is running on b2

At 115s, no service is waiting.
  db1 is running on a2, as wanted
  db2 is running on b2, as wanted
  db3 is running on c1, as wanted
  pg has 3 of 3 running and needs 2: short for 0s in all
  a1 has 3 of 3 slots free [a1 is down]
  a2 has 2 of 3 slots free, and holds d1
  b1 has 3 of 3 slots free
  b2 has 2 of 3 slots free, and holds d2
  c1 has 2 of 3 slots free, and holds d3
