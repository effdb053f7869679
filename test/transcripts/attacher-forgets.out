    0s  WORLD      storage takes 3s to 3s
    0s  WORLD      lag storage 1m
    0s  OPERATOR   run db on h1
    0s  scheduler  places db#1 on h1, taking 1 slot
    1s  attacher   sends attach(data, h1)
    1s  network    delays attach(data, h1) by 60s
    2s  WORLD      lag storage 0s
    3s  WORLD      crash attacher
    4s  OPERATOR   move db to h2
    4s  scheduler  orders db#1 detached from h1, where none of its disks is mounted
   10s  OPERATOR   explain

At 10s, 1 service is waiting.
  db is not running, and is wanted on h2
    waits for the attacher to answer detach(db#1, h1) [attacher is down]
  h1 has 0 of 1 slot free, and holds data (detaching)
  h2 has 1 of 1 slot free

   12s  WORLD      restart attacher
   19s  scheduler  asks again: db#1 is still detaching
   20s  attacher   sends detach(data, h1)
   21s  storage    begins detach(data, h1)
   24s  storage    finishes detach(data, h1)
   25s  attacher   confirms detach(data, h1)
   26s  scheduler  ends db#1, freeing 1 slot on h1
   26s  scheduler  places db#2 on h2, taking 1 slot
   27s  attacher   sends attach(data, h2)
   28s  storage    begins attach(data, h2)
   31s  storage    finishes attach(data, h2)
   32s  attacher   confirms attach(data, h2)
   33s  scheduler  tells h2 to run db#2: all its disks are attached
   34s  h2         mounts data
   35s  h2         starts db
   36s  scheduler  learns that db#2 is running on h2
   62s  storage    refuses the late attach(data, h1)

At 80s, no service is waiting.
  db is running on h2, as wanted
  h1 has 1 of 1 slot free
  h2 has 0 of 1 slot free, and holds data
