    0s  WORLD      storage takes 3s to 3s
    0s  OPERATOR   run db anywhere
    0s  scheduler  places db#1 on h1, taking 2 slots
    1s  attacher   sends attach(data, h1)
    1s  attacher   sends attach(log, h1)
    2s  storage    begins attach(data, h1)
    2s  storage    begins attach(log, h1)
    5s  storage    finishes attach(data, h1)
    5s  storage    finishes attach(log, h1)
    6s  attacher   confirms attach(data, h1)
    6s  attacher   confirms attach(log, h1)
    7s  scheduler  tells h1 to run db#1: all its disks are attached
    8s  h1         mounts data
    9s  h1         mounts log
   10s  h1         starts db
   11s  scheduler  learns that db#1 is running on h1
   21s  WORLD      crash h1
   22s  WORLD      restart h1
   24s  OPERATOR   explain

At 24s, 1 service is waiting.
  db is not running, and is wanted anywhere
    waits for the scheduler to notice that h1 lost power
  h1 has 0 of 2 slots free, and holds data, log

   26s  scheduler  learns that h1 has rebooted
   26s  scheduler  orders db#1 detached BY FORCE: h1 is confirmed unable to write
   27s  attacher   sends force_detach(data, h1)
   27s  attacher   sends force_detach(log, h1)
   28s  storage    begins force_detach(data, h1)
   28s  storage    begins force_detach(log, h1)
   31s  storage    finishes force_detach(data, h1)
   31s  storage    finishes force_detach(log, h1)
   32s  attacher   confirms force_detach(data, h1)
   32s  attacher   confirms force_detach(log, h1)
   33s  scheduler  ends db#1, freeing 2 slots on h1
   33s  scheduler  places db#2 on h1, taking 2 slots
   34s  attacher   sends attach(data, h1)
   34s  attacher   sends attach(log, h1)
   35s  storage    begins attach(data, h1)
   35s  storage    begins attach(log, h1)
   38s  storage    finishes attach(data, h1)
   38s  storage    finishes attach(log, h1)
   39s  attacher   confirms attach(data, h1)
   39s  attacher   confirms attach(log, h1)
   40s  scheduler  tells h1 to run db#2: all its disks are attached
   41s  h1         mounts data
   42s  h1         mounts log
   43s  h1         starts db
   44s  scheduler  learns that db#2 is running on h1

At 60s, no service is waiting.
  db is running on h1, as wanted
  h1 has 0 of 2 slots free, and holds data, log
