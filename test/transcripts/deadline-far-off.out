    0s  WORLD      storage takes 3s to 3s
    0s  OPERATOR   run db anywhere
    0s  scheduler  places db#1 on h1, taking 1 slot
    1s  attacher   sends attach(data, h1)
    2s  storage    begins attach(data, h1)
    5s  storage    finishes attach(data, h1)
    6s  attacher   confirms attach(data, h1)
    7s  scheduler  tells h1 to run db#1: all its disks are attached
    8s  h1         mounts data
    9s  h1         starts db
   10s  scheduler  learns that db#1 is running on h1
   20s  OPERATOR   drain h1 within 1m
   20s  scheduler  finds no suitable host for db
   30s  OPERATOR   drain h1 within 2h
 7230s  scheduler  reaches the deadline for draining h1
 7230s  scheduler  tells h1 to stop db#1
 7231s  h1         stops db
 7232s  h1         unmounts data
 7233s  scheduler  orders db#1 detached from h1, where none of its disks is mounted
 7234s  attacher   sends detach(data, h1)
 7235s  storage    begins detach(data, h1)
 7238s  storage    finishes detach(data, h1)
 7239s  attacher   confirms detach(data, h1)
 7240s  scheduler  ends db#1, freeing 1 slot on h1
 7240s  scheduler  finds no suitable host for db

At 7543s, 1 service is waiting.
  db is not running, and is wanted anywhere
    waits for a suitable host
      h1: drained
  h1 has 1 of 1 slot free
