    0s  WORLD      storage takes 3s to 3s
    0s  OPERATOR   run db on h1
    0s  OPERATOR   run old on h2
    0s  scheduler  places db#1 on h1, taking 1 slot
    0s  scheduler  places old#1 on h2, taking 1 slot
    1s  attacher   sends attach(data, h1)
    1s  attacher   sends attach(logs, h2)
    2s  storage    begins attach(data, h1)
    2s  storage    begins attach(logs, h2)
    5s  storage    finishes attach(data, h1)
    5s  storage    finishes attach(logs, h2)
    6s  attacher   confirms attach(data, h1)
    6s  attacher   confirms attach(logs, h2)
    7s  scheduler  tells h1 to run db#1: all its disks are attached
    7s  scheduler  tells h2 to run old#1: all its disks are attached
    8s  h1         mounts data
    8s  h2         mounts logs
    9s  h1         starts db
    9s  h2         starts old
   10s  scheduler  learns that db#1 is running on h1
   10s  scheduler  learns that old#1 is running on h2
   20s  WORLD      slow logs 50m
   20s  OPERATOR   stop old
   20s  scheduler  tells h2 to stop old#1
   21s  h2         stops old
   22s  h2         unmounts logs
   23s  scheduler  orders old#1 detached from h2, where none of its disks is mounted
   24s  attacher   sends detach(logs, h2)
   25s  storage    begins detach(logs, h2)
   30s  OPERATOR   move db to h2
   30s  scheduler  tells h1 to stop db#1
   31s  h1         stops db
   32s  h1         unmounts data
   33s  OPERATOR   run web on h2
   33s  scheduler  orders db#1 detached from h1, where none of its disks is mounted
   33s  scheduler  holds web back until slots on h2 are free
   34s  attacher   sends detach(data, h1)
   35s  storage    begins detach(data, h1)
   38s  scheduler  asks again: old#1 is still detaching
   38s  storage    finishes detach(data, h1)
   39s  attacher   confirms detach(data, h1)
   39s  attacher   times out on detach(logs, h2): outcome unknown, sends it again
   40s  scheduler  ends db#1, freeing 1 slot on h1
   40s  scheduler  places db#2 on h2, taking 1 slot
   41s  attacher   sends attach(data, h2)
   42s  storage    begins attach(data, h2)
   45s  storage    finishes attach(data, h2)
   46s  attacher   confirms attach(data, h2)
   47s  scheduler  tells h2 to run db#2: all its disks are attached
   48s  h2         mounts data
   49s  h2         starts db
   50s  scheduler  learns that db#2 is running on h2

At 55s, 2 services are waiting.
  db is running on h2, as wanted
  old is not running, and is wanted stopped
    waits for storage to confirm detach(logs, h2) [in progress]
  web is not running, and is wanted on h2
    waits for 1 slot on h2, which has 0 free, and holds data, logs (detaching)
  h1 has 1 of 1 slot free
  h2 has 0 of 2 slots free, and holds data, logs (detaching)
