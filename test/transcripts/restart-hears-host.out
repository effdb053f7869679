    0s  WORLD      storage takes 3s to 3s
    0s  OPERATOR   run db anywhere
    0s  scheduler  places db#1 on h1, taking 1 slot
    1s  attacher   sends attach(data, h1)
    2s  storage    begins attach(data, h1)
    5s  storage    finishes attach(data, h1)
    6s  attacher   confirms attach(data, h1)
    7s  scheduler  tells h1 to run db#1: all its disks are attached
    8s  h1         mounts data
    9s  h1         starts db
   10s  scheduler  learns that db#1 is running on h1
   30s  WORLD      cut h1
   56s  scheduler  has had no heartbeat from h1 for 30s
   56s  scheduler  tells h1 to stop db#1
   60s  WORLD      crash scheduler
   70s  WORLD      heal h1
  120s  WORLD      restart scheduler
  120s  scheduler  asks again: db#1 is still stopping
  121s  scheduler  hears from h1 again
  121s  h1         stops db
  122s  h1         unmounts data
  123s  scheduler  orders db#1 detached from h1, where none of its disks is mounted
  124s  attacher   sends detach(data, h1)
  125s  storage    begins detach(data, h1)
  128s  storage    finishes detach(data, h1)
  129s  attacher   confirms detach(data, h1)
  130s  scheduler  ends db#1, freeing 1 slot on h1
  130s  scheduler  places db#2 on h2, taking 1 slot
  131s  attacher   sends attach(data, h2)
  132s  storage    begins attach(data, h2)
  135s  storage    finishes attach(data, h2)
  136s  attacher   confirms attach(data, h2)
  137s  scheduler  tells h2 to run db#2: all its disks are attached
  138s  h2         mounts data
  139s  h2         starts db
  140s  scheduler  learns that db#2 is running on h2

At 150s, no service is waiting.
  db is running on h2, as wanted
  h1 has 2 of 2 slots free
  h2 has 1 of 2 slots free, and holds data
