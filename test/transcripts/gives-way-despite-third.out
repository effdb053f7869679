    0s  WORLD      storage takes 3s to 3s
    0s  OPERATOR   run a on h1
    0s  OPERATOR   run b on h2
    0s  scheduler  places a#1 on h1, taking 1 slot
    0s  scheduler  places b#1 on h2, taking 1 slot
    1s  attacher   sends attach(A, h1)
    1s  attacher   sends attach(B, h2)
    2s  storage    begins attach(A, h1)
    2s  storage    begins attach(B, h2)
    5s  storage    finishes attach(A, h1)
    5s  storage    finishes attach(B, h2)
    6s  attacher   confirms attach(A, h1)
    6s  attacher   confirms attach(B, h2)
    7s  scheduler  tells h1 to run a#1: all its disks are attached
    7s  scheduler  tells h2 to run b#1: all its disks are attached
    8s  h1         mounts A
    8s  h2         mounts B
    9s  h1         starts a
    9s  h2         starts b
   10s  scheduler  learns that a#1 is running on h1
   10s  scheduler  learns that b#1 is running on h2
   20s  WORLD      slow B 20s
   20s  OPERATOR   stop b
   20s  OPERATOR   move a to h2
   20s  scheduler  holds a back until slots on h2 are free
   20s  scheduler  tells h2 to stop b#1
   21s  h2         stops b
   22s  h2         unmounts B
   23s  scheduler  orders b#1 detached from h2, where none of its disks is mounted
   24s  attacher   sends detach(B, h2)
   25s  OPERATOR   run d on h1
   25s  storage    begins detach(B, h2)
   25s  scheduler  holds d back until slots on h1 are free
   29s  OPERATOR   explain

At 29s, 3 services are waiting.
  a is running on h1, and is wanted on h2
    waits for 1 slot on h2, which has 0 free, and holds B (detaching)
  b is not running, and is wanted stopped
    waits for storage to confirm detach(B, h2) [in progress]
  c is not running, as wanted
  d is not running, and is wanted on h1
    waits for 1 slot on h1, which has 0 free, and holds A
  h1 has 0 of 1 slot free, and holds A
  h2 has 0 of 1 slot free, and holds B (detaching)

   30s  OPERATOR   run c on h2
   30s  scheduler  finds no suitable host for a
   30s  scheduler  holds c back until slots on h2 are free
   30s  scheduler  finds no suitable host for d
   38s  scheduler  asks again: b#1 is still detaching
   39s  attacher   times out on detach(B, h2): outcome unknown, sends it again
   48s  storage    finishes detach(B, h2)
   49s  attacher   confirms detach(B, h2), which had timed out
   50s  scheduler  ends b#1, freeing 1 slot on h2
   50s  scheduler  places c#1 on h2, taking 1 slot
   51s  attacher   sends attach(C, h2)
   52s  storage    begins attach(C, h2)
   55s  storage    finishes attach(C, h2)
   56s  attacher   confirms attach(C, h2)
   57s  scheduler  tells h2 to run c#1: all its disks are attached
   58s  h2         mounts C
   59s  h2         starts c
   60s  scheduler  learns that c#1 is running on h2

At 70s, 2 services are waiting.
  a is running on h1, and is wanted on h2
    waits for a suitable host
      h2: 1 slot needed, 0 free
  b is not running, as wanted
  c is running on h2, as wanted
  d is not running, and is wanted on h1
    waits for a suitable host
      h1: 1 slot needed, 0 free
  h1 has 0 of 1 slot free, and holds A
  h2 has 0 of 1 slot free, and holds C
