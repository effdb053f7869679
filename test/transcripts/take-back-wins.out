    0s  WORLD      storage takes 3s to 3s
    0s  OPERATOR   run db anywhere
    0s  scheduler  places db#1 on h1, taking 1 slot
    1s  attacher   sends attach(data, h1)
    2s  storage    begins attach(data, h1)
    5s  storage    finishes attach(data, h1)
    6s  attacher   confirms attach(data, h1)
    7s  scheduler  tells h1 to run db#1: all its disks are attached
    8s  h1         mounts data
    9s  h1         starts db
   10s  scheduler  learns that db#1 is running on h1
   30s  WORLD      cut h1
   30s  WORLD      lag power 2m
   56s  scheduler  has had no heartbeat from h1 for 30s
   56s  scheduler  tells h1 to stop db#1
   71s  scheduler  asks to turn h1 off: db#1 may still be running
   71s  network    delays power_off(h1) by 120s
   75s  WORLD      lag power 0s
   80s  WORLD      heal h1
   81s  scheduler  hears from h1 again
   81s  scheduler  takes back its request to turn h1 off
   83s  scheduler  learns that h1 will stay on
  101s  scheduler  asks again: db#1 is still stopping
  102s  h1         stops db
  103s  h1         unmounts data
  104s  scheduler  orders db#1 detached from h1, where none of its disks is mounted
  105s  attacher   sends detach(data, h1)
  106s  storage    begins detach(data, h1)
  109s  storage    finishes detach(data, h1)
  110s  attacher   confirms detach(data, h1)
  111s  scheduler  ends db#1, freeing 1 slot on h1
  111s  scheduler  places db#2 on h2, taking 1 slot
  112s  attacher   sends attach(data, h2)
  113s  storage    begins attach(data, h2)
  116s  storage    finishes attach(data, h2)
  117s  attacher   confirms attach(data, h2)
  118s  scheduler  tells h2 to run db#2: all its disks are attached
  119s  h2         mounts data
  120s  h2         starts db
  121s  scheduler  learns that db#2 is running on h2
  150s  OPERATOR   run web on h1
  150s  scheduler  places web#1 on h1, taking 0 slots
  152s  scheduler  tells h1 to run web#1: all its disks are attached
  153s  h1         starts web
  154s  scheduler  learns that web#1 is running on h1
  192s  power      refuses the late power_off(h1)

At 200s, no service is waiting.
  db is running on h2, as wanted
  web is running on h1, as wanted
  h1 has 2 of 2 slots free
  h2 has 1 of 2 slots free, and holds data
