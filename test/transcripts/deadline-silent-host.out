    0s  WORLD      storage takes 3s to 3s
    0s  OPERATOR   run db on h1
    0s  scheduler  places db#1 on h1, taking 1 slot
    1s  attacher   sends attach(data, h1)
    2s  storage    begins attach(data, h1)
    5s  storage    finishes attach(data, h1)
    6s  attacher   confirms attach(data, h1)
    7s  scheduler  tells h1 to run db#1: all its disks are attached
    8s  h1         mounts data
    9s  h1         starts db
   10s  scheduler  learns that db#1 is running on h1
   20s  WORLD      cut h1
   22s  OPERATOR   drain h1 within 1m
   22s  scheduler  finds no suitable host for db
   46s  scheduler  has had no heartbeat from h1 for 30s
   82s  scheduler  reaches the deadline for draining h1
   82s  scheduler  tells h1 to stop db#1
   97s  scheduler  asks to turn h1 off: db#1 may still be running
   98s  power      turns h1 off
   99s  scheduler  learns that h1 is off
   99s  scheduler  orders db#1 detached BY FORCE: h1 is confirmed unable to write
  100s  attacher   sends force_detach(data, h1)
  101s  storage    begins force_detach(data, h1)
  104s  storage    finishes force_detach(data, h1)
  105s  attacher   confirms force_detach(data, h1)
  106s  scheduler  ends db#1, freeing 1 slot on h1
  106s  scheduler  finds no suitable host for db

At 120s, 1 service is waiting.
  db is not running, and is wanted on h1
    waits for a suitable host
      h1: drained
  h1 has 1 of 1 slot free [h1 is down]
  h2 has 1 of 1 slot free
