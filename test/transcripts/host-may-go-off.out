    0s  WORLD      storage takes 3s to 3s
    0s  OPERATOR   run db1 on h1
    0s  OPERATOR   run db2 on h2
    0s  OPERATOR   run web on h1
    0s  scheduler  places db1#1 on h1, taking 1 slot
    0s  scheduler  places db2#1 on h2, taking 1 slot
    0s  scheduler  places web#1 on h1, taking 0 slots
    1s  attacher   sends attach(d1, h1)
    1s  attacher   sends attach(d2, h2)
    2s  scheduler  tells h1 to run web#1: all its disks are attached
    2s  storage    begins attach(d1, h1)
    2s  storage    begins attach(d2, h2)
    3s  h1         starts web
    4s  scheduler  learns that web#1 is running on h1
    5s  storage    finishes attach(d1, h1)
    5s  storage    finishes attach(d2, h2)
    6s  attacher   confirms attach(d1, h1)
    6s  attacher   confirms attach(d2, h2)
    7s  scheduler  tells h1 to run db1#1: all its disks are attached
    7s  scheduler  tells h2 to run db2#1: all its disks are attached
    8s  h1         mounts d1
    8s  h2         mounts d2
    9s  h1         starts db1
    9s  h2         starts db2
   10s  scheduler  learns that db1#1 is running on h1
   10s  scheduler  learns that db2#1 is running on h2
   30s  WORLD      cut h1
   30s  WORLD      crash power
   56s  scheduler  has had no heartbeat from h1 for 30s
   56s  scheduler  finds no suitable host for db1
   56s  scheduler  finds no suitable host for web
   58s  OPERATOR   stop web
   58s  scheduler  tells h1 to stop web#1
   73s  scheduler  asks to turn h1 off: web#1 may still be running
   77s  WORLD      heal h1
   81s  scheduler  hears from h1 again
   81s  scheduler  takes back its request to turn h1 off
   85s  OPERATOR   move db2 to h3
   85s  scheduler  holds db2 back until pg can spare it
   90s  WORLD      restart power
   96s  scheduler  takes back its request to turn h1 off
   98s  scheduler  learns that h1 will stay on
   98s  scheduler  tells h2 to stop db2#1
   99s  h2         stops db2
  100s  h2         unmounts d2
  101s  scheduler  orders db2#1 detached from h2, where none of its disks is mounted
  102s  attacher   sends detach(d2, h2)
  103s  storage    begins detach(d2, h2)
  103s  scheduler  asks again: web#1 is still stopping
  104s  h1         stops web
  105s  scheduler  orders web#1 detached from h1, where none of its disks is mounted
  106s  storage    finishes detach(d2, h2)
  107s  scheduler  ends web#1, freeing 0 slots on h1
  107s  attacher   confirms detach(d2, h2)
  108s  scheduler  ends db2#1, freeing 1 slot on h2
  108s  scheduler  places db2#2 on h3, taking 1 slot
  109s  attacher   sends attach(d2, h3)
  110s  storage    begins attach(d2, h3)
  113s  storage    finishes attach(d2, h3)
  114s  attacher   confirms attach(d2, h3)
  115s  scheduler  tells h3 to run db2#2: all its disks are attached
  116s  h3         mounts d2
  117s  h3         starts db2
  118s  scheduler  learns that db2#2 is running on h3

At 120s, no service is waiting.
  db1 is running on h1, as wanted
  db2 is running on h3, as wanted
  web is not running, as wanted
  pg has 2 of 2 running and needs 1: short for 0s in all
  h1 has 1 of 2 slots free, and holds d1
  h2 has 2 of 2 slots free
  h3 has 1 of 2 slots free, and holds d2
