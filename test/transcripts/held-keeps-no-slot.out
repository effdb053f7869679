    0s  WORLD      storage takes 3s to 3s
    0s  OPERATOR   run db1 on h1
    0s  OPERATOR   run web on h1
    0s  scheduler  places db1#1 on h1, taking 1 slot
    0s  scheduler  places web#1 on h1, taking 1 slot
    1s  attacher   sends attach(d1, h1)
    1s  attacher   sends attach(pages, h1)
    2s  storage    begins attach(d1, h1)
    2s  storage    begins attach(pages, h1)
    5s  storage    finishes attach(d1, h1)
    5s  storage    finishes attach(pages, h1)
    6s  attacher   confirms attach(d1, h1)
    6s  attacher   confirms attach(pages, h1)
    7s  scheduler  tells h1 to run db1#1: all its disks are attached
    7s  scheduler  tells h1 to run web#1: all its disks are attached
    8s  h1         mounts d1
    8s  h1         mounts pages
    9s  h1         starts db1
    9s  h1         starts web
   10s  scheduler  learns that db1#1 is running on h1
   10s  scheduler  learns that web#1 is running on h1
   20s  OPERATOR   run db1 anywhere
   20s  OPERATOR   run web anywhere
   30s  OPERATOR   drain h1
   30s  scheduler  holds db1 back until pg can spare it
   30s  scheduler  tells h1 to stop web#1
   31s  h1         stops web
   32s  h1         unmounts pages
   33s  scheduler  orders web#1 detached from h1, where none of its disks is mounted
   34s  attacher   sends detach(pages, h1)
   35s  storage    begins detach(pages, h1)
   38s  storage    finishes detach(pages, h1)
   39s  attacher   confirms detach(pages, h1)
   40s  scheduler  ends web#1, freeing 1 slot on h1
   40s  scheduler  places web#2 on h2, taking 1 slot
   41s  attacher   sends attach(pages, h2)
   42s  storage    begins attach(pages, h2)
   45s  storage    finishes attach(pages, h2)
   46s  attacher   confirms attach(pages, h2)
   47s  scheduler  tells h2 to run web#2: all its disks are attached
   48s  h2         mounts pages
   49s  h2         starts web
   50s  scheduler  learns that web#2 is running on h2

At 60s, 1 service is waiting.
  db1 is running on h1, and is wanted anywhere
    waits for pg to spare it: can't count on db2
  db2 is not running, as wanted
  web is running on h2, as wanted
  pg has 1 of 2 running and needs 1: short for 0s in all
  h1 has 1 of 2 slots free, and holds d1
  h2 has 0 of 1 slot free, and holds pages
