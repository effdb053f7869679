    0s  WORLD      storage takes 3s to 3s
    0s  OPERATOR   drain h3
    0s  OPERATOR   run db anywhere
    0s  scheduler  finds no suitable host for db
   10s  OPERATOR   explain

At 10s, 1 service is waiting.
  db is not running, and is wanted anywhere
    waits for a suitable host
      h1: 2 slots needed, 1 in all
      h2: log can't attach in west
      h3: drained
  h1 has 1 of 1 slot free
  h2 has 4 of 4 slots free
  h3 has 2 of 2 slots free

   20s  OPERATOR   undrain h3
   20s  scheduler  places db#1 on h3, taking 2 slots
   21s  attacher   sends attach(data, h3)
   21s  attacher   sends attach(log, h3)
   22s  storage    begins attach(data, h3)
   22s  storage    begins attach(log, h3)
   25s  storage    finishes attach(data, h3)
   25s  storage    finishes attach(log, h3)
   26s  attacher   confirms attach(data, h3)
   26s  attacher   confirms attach(log, h3)
   27s  scheduler  tells h3 to run db#1: all its disks are attached
   28s  h3         mounts data
   29s  h3         mounts log
   30s  h3         starts db
   31s  scheduler  learns that db#1 is running on h3

At 334s, no service is waiting.
  db is running on h3, as wanted
  h1 has 1 of 1 slot free
  h2 has 4 of 4 slots free
  h3 has 0 of 2 slots free, and holds data, log
