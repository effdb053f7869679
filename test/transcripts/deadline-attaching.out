    0s  WORLD      storage takes 3s to 3s
    0s  OPERATOR   run db anywhere
    0s  scheduler  places db#1 on h1, taking 1 slot
    1s  attacher   sends attach(data, h1)
    2s  storage    begins attach(data, h1)
    3s  OPERATOR   drain h1 within 0s
    3s  scheduler  reaches the deadline for draining h1
    3s  scheduler  orders db#1 detached from h1, where none of its disks is mounted
    4s  attacher   sends detach(data, h1)
    5s  storage    finishes attach(data, h1)
   18s  scheduler  asks again: db#1 is still detaching
   19s  attacher   times out on detach(data, h1): outcome unknown, sends it again
   20s  storage    begins detach(data, h1)
   23s  storage    finishes detach(data, h1)
   24s  attacher   confirms detach(data, h1), which had timed out
   25s  scheduler  ends db#1, freeing 1 slot on h1
   25s  scheduler  finds no suitable host for db
   40s  OPERATOR   undrain h1
   40s  scheduler  places db#2 on h1, taking 1 slot
   41s  attacher   sends attach(data, h1)
   42s  storage    begins attach(data, h1)
   45s  storage    finishes attach(data, h1)
   46s  attacher   confirms attach(data, h1)
   47s  scheduler  tells h1 to run db#2: all its disks are attached
   48s  h1         mounts data
   49s  h1         starts db
   50s  scheduler  learns that db#2 is running on h1

At 60s, no service is waiting.
  db is running on h1, as wanted
  h1 has 0 of 1 slot free, and holds data
