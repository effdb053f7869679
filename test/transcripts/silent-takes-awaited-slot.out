    0s  WORLD      storage takes 3s to 3s
    0s  OPERATOR   run a anywhere
    0s  OPERATOR   run b anywhere
    0s  OPERATOR   run c anywhere
    0s  scheduler  places a#1 on h1, taking 1 slot
    0s  scheduler  places b#1 on h2, taking 1 slot
    0s  scheduler  places c#1 on h3, taking 1 slot
    1s  attacher   sends attach(A, h1)
    1s  attacher   sends attach(B, h2)
    1s  attacher   sends attach(C, h3)
    2s  storage    begins attach(A, h1)
    2s  storage    begins attach(B, h2)
    2s  storage    begins attach(C, h3)
    5s  storage    finishes attach(A, h1)
    5s  storage    finishes attach(B, h2)
    5s  storage    finishes attach(C, h3)
    6s  attacher   confirms attach(A, h1)
    6s  attacher   confirms attach(B, h2)
    6s  attacher   confirms attach(C, h3)
    7s  scheduler  tells h1 to run a#1: all its disks are attached
    7s  scheduler  tells h2 to run b#1: all its disks are attached
    7s  scheduler  tells h3 to run c#1: all its disks are attached
    8s  h1         mounts A
    8s  h2         mounts B
    8s  h3         mounts C
    9s  h1         starts a
    9s  h2         starts b
    9s  h3         starts c
   10s  scheduler  learns that a#1 is running on h1
   10s  scheduler  learns that b#1 is running on h2
   10s  scheduler  learns that c#1 is running on h3
   30s  WORLD      slow B 1m
   30s  OPERATOR   stop b
   30s  OPERATOR   drain h1
   30s  WORLD      crash h3
   30s  scheduler  holds a back until slots on h2 are free
   30s  scheduler  tells h2 to stop b#1
   31s  h2         stops b
   32s  h2         unmounts B
   33s  scheduler  orders b#1 detached from h2, where none of its disks is mounted
   34s  attacher   sends detach(B, h2)
   35s  storage    begins detach(B, h2)
   48s  scheduler  asks again: b#1 is still detaching
   49s  attacher   times out on detach(B, h2): outcome unknown, sends it again
   56s  scheduler  has had no heartbeat from h3 for 30s
   56s  scheduler  finds no suitable host for a
   56s  scheduler  tells h3 to stop c#1
   71s  scheduler  asks to turn h3 off: c#1 may still be running
   73s  scheduler  learns that h3 is off
   73s  scheduler  orders c#1 detached BY FORCE: h3 is confirmed unable to write
   74s  attacher   sends force_detach(C, h3)
   75s  storage    begins force_detach(C, h3)
   78s  scheduler  asks again: b#1 is still detaching
   78s  storage    finishes force_detach(C, h3)
   79s  attacher   confirms force_detach(C, h3)
   79s  attacher   times out on detach(B, h2): outcome unknown, sends it again
   80s  scheduler  ends c#1, freeing 1 slot on h3
   80s  scheduler  holds c back until slots on h2 are free
   98s  storage    finishes detach(B, h2)
   99s  attacher   confirms detach(B, h2), which had timed out
  100s  scheduler  ends b#1, freeing 1 slot on h2
  100s  scheduler  places c#2 on h2, taking 1 slot
  101s  attacher   sends attach(C, h2)
  102s  storage    begins attach(C, h2)
  105s  storage    finishes attach(C, h2)
  106s  attacher   confirms attach(C, h2)
  107s  scheduler  tells h2 to run c#2: all its disks are attached
  108s  h2         mounts C
  109s  h2         starts c
  110s  scheduler  learns that c#2 is running on h2

At 130s, 1 service is waiting.
  a is running on h1, and is wanted anywhere
    waits for a suitable host
      h1: drained
      h2: 1 slot needed, 0 free
      h3: off
  b is not running, as wanted
  c is running on h2, as wanted
  h1 has 0 of 1 slot free, and holds A
  h2 has 0 of 1 slot free, and holds C
  h3 has 1 of 1 slot free [h3 is down]
