    0s  WORLD      storage takes 3s to 3s
    0s  OPERATOR   run db on h1
    0s  OPERATOR   run web anywhere
    0s  scheduler  places db#1 on h1, taking 1 slot
    0s  scheduler  places web#1 on h1, taking 1 slot
    1s  attacher   sends attach(data, h1)
    1s  attacher   sends attach(pages, h1)
    2s  storage    begins attach(data, h1)
    2s  storage    begins attach(pages, h1)
    5s  storage    finishes attach(data, h1)
    5s  storage    finishes attach(pages, h1)
    6s  attacher   confirms attach(data, h1)
    6s  attacher   confirms attach(pages, h1)
    7s  scheduler  tells h1 to run db#1: all its disks are attached
    7s  scheduler  tells h1 to run web#1: all its disks are attached
    8s  h1         mounts data
    8s  h1         mounts pages
    9s  h1         starts db
    9s  h1         starts web
   10s  scheduler  learns that db#1 is running on h1
   10s  scheduler  learns that web#1 is running on h1
   20s  OPERATOR   drain h1 within 30s
   20s  scheduler  finds no suitable host for db
   20s  scheduler  tells h1 to stop web#1
   21s  h1         stops web
   22s  h1         unmounts pages
   23s  scheduler  orders web#1 detached from h1, where none of its disks is mounted
   24s  attacher   sends detach(pages, h1)
   25s  storage    begins detach(pages, h1)
   28s  storage    finishes detach(pages, h1)
   29s  attacher   confirms detach(pages, h1)
   30s  scheduler  ends web#1, freeing 1 slot on h1
   30s  scheduler  places web#2 on h2, taking 1 slot
   31s  attacher   sends attach(pages, h2)
   32s  storage    begins attach(pages, h2)
   35s  storage    finishes attach(pages, h2)
   36s  attacher   confirms attach(pages, h2)
   37s  scheduler  tells h2 to run web#2: all its disks are attached
   38s  h2         mounts pages
   39s  h2         starts web
   40s  scheduler  learns that web#2 is running on h2
   49s  OPERATOR   explain

At 49s, 1 service is waiting.
  db is running on h1, and is wanted on h1
    waits for a suitable host
      h1: drained
  web is running on h2, as wanted
  h1 has 1 of 2 slots free, and holds data
  h2 has 3 of 4 slots free, and holds pages

   50s  scheduler  reaches the deadline for draining h1
   50s  scheduler  tells h1 to stop db#1
   51s  h1         stops db
   52s  h1         unmounts data
   53s  scheduler  orders db#1 detached from h1, where none of its disks is mounted
   54s  attacher   sends detach(data, h1)
   55s  storage    begins detach(data, h1)
   58s  storage    finishes detach(data, h1)
   59s  attacher   confirms detach(data, h1)
   60s  scheduler  ends db#1, freeing 1 slot on h1
   60s  scheduler  finds no suitable host for db

At 70s, 1 service is waiting.
  db is not running, and is wanted on h1
    waits for a suitable host
      h1: drained
  web is running on h2, as wanted
  h1 has 2 of 2 slots free
  h2 has 3 of 4 slots free, and holds pages
