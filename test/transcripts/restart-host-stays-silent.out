    0s  WORLD      storage takes 3s to 3s
    0s  OPERATOR   run db anywhere
    0s  scheduler  places db#1 on h1, taking 1 slot
    1s  attacher   sends attach(data, h1)
    2s  storage    begins attach(data, h1)
    5s  storage    finishes attach(data, h1)
    6s  attacher   confirms attach(data, h1)
    7s  scheduler  tells h1 to run db#1: all its disks are attached
    8s  h1         mounts data
    9s  h1         starts db
   10s  scheduler  learns that db#1 is running on h1
   30s  WORLD      cut h1
   56s  scheduler  has had no heartbeat from h1 for 30s
   56s  scheduler  tells h1 to stop db#1
   60s  WORLD      crash scheduler
  120s  WORLD      restart scheduler
  120s  scheduler  asks again: db#1 is still stopping
  150s  scheduler  asks to turn h1 off: db#1 may still be running
  151s  power      turns h1 off
  152s  scheduler  learns that h1 is off
  152s  scheduler  orders db#1 detached BY FORCE: h1 is confirmed unable to write
  153s  attacher   sends force_detach(data, h1)
  154s  storage    begins force_detach(data, h1)
  157s  storage    finishes force_detach(data, h1)
  158s  attacher   confirms force_detach(data, h1)
  159s  scheduler  ends db#1, freeing 1 slot on h1
  159s  scheduler  places db#2 on h2, taking 1 slot
  160s  attacher   sends attach(data, h2)
  161s  storage    begins attach(data, h2)
  164s  storage    finishes attach(data, h2)
  165s  attacher   confirms attach(data, h2)
  166s  scheduler  tells h2 to run db#2: all its disks are attached
  167s  h2         mounts data
  168s  h2         starts db
  169s  scheduler  learns that db#2 is running on h2

At 180s, no service is waiting.
  db is running on h2, as wanted
  h1 has 2 of 2 slots free [h1 is down]
  h2 has 1 of 2 slots free, and holds data
