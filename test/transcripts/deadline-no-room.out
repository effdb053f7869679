    0s  WORLD      storage takes 3s to 3s
    0s  OPERATOR   run db anywhere
    0s  OPERATOR   run web on h2
    0s  scheduler  places db#1 on h1, taking 1 slot
    0s  scheduler  places web#1 on h2, taking 1 slot
    1s  attacher   sends attach(data, h1)
    1s  attacher   sends attach(pages, h2)
    2s  storage    begins attach(data, h1)
    2s  storage    begins attach(pages, h2)
    5s  storage    finishes attach(data, h1)
    5s  storage    finishes attach(pages, h2)
    6s  attacher   confirms attach(data, h1)
    6s  attacher   confirms attach(pages, h2)
    7s  scheduler  tells h1 to run db#1: all its disks are attached
    7s  scheduler  tells h2 to run web#1: all its disks are attached
    8s  h1         mounts data
    8s  h2         mounts pages
    9s  h1         starts db
    9s  h2         starts web
   10s  scheduler  learns that db#1 is running on h1
   10s  scheduler  learns that web#1 is running on h2
   20s  OPERATOR   drain h1 within 10s
   20s  scheduler  finds no suitable host for db
   30s  scheduler  reaches the deadline for draining h1
   30s  scheduler  tells h1 to stop db#1
   31s  h1         stops db
   32s  h1         unmounts data
   33s  scheduler  orders db#1 detached from h1, where none of its disks is mounted
   34s  attacher   sends detach(data, h1)
   35s  storage    begins detach(data, h1)
   38s  storage    finishes detach(data, h1)
   39s  attacher   confirms detach(data, h1)
   40s  scheduler  ends db#1, freeing 1 slot on h1
   40s  scheduler  finds no suitable host for db
   45s  OPERATOR   explain

At 45s, 1 service is waiting.
  db is not running, and is wanted anywhere
    waits for a suitable host
      h1: drained
      h2: 1 slot needed, 0 free
  web is running on h2, as wanted
  h1 has 1 of 1 slot free
  h2 has 0 of 1 slot free, and holds pages

   50s  OPERATOR   stop web
   50s  scheduler  holds db back until slots on h2 are free
   50s  scheduler  tells h2 to stop web#1
   51s  h2         stops web
   52s  h2         unmounts pages
   53s  scheduler  orders web#1 detached from h2, where none of its disks is mounted
   54s  attacher   sends detach(pages, h2)
   55s  storage    begins detach(pages, h2)
   58s  storage    finishes detach(pages, h2)
   59s  attacher   confirms detach(pages, h2)
   60s  scheduler  ends web#1, freeing 1 slot on h2
   60s  scheduler  places db#2 on h2, taking 1 slot
   61s  attacher   sends attach(data, h2)
   62s  storage    begins attach(data, h2)
   65s  storage    finishes attach(data, h2)
   66s  attacher   confirms attach(data, h2)
   67s  scheduler  tells h2 to run db#2: all its disks are attached
   68s  h2         mounts data
   69s  h2         starts db
   70s  scheduler  learns that db#2 is running on h2

At 80s, no service is waiting.
  db is running on h2, as wanted
  web is not running, as wanted
  h1 has 1 of 1 slot free
  h2 has 0 of 1 slot free, and holds data
