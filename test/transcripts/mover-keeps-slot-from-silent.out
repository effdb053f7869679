    0s  WORLD      storage takes 3s to 3s
    0s  OPERATOR   run a anywhere
    0s  OPERATOR   run c anywhere
    0s  scheduler  places a#1 on h1, taking 1 slot
    0s  scheduler  places c#1 on h2, taking 1 slot
    1s  attacher   sends attach(A, h1)
    1s  attacher   sends attach(C, h2)
    2s  storage    begins attach(A, h1)
    2s  storage    begins attach(C, h2)
    5s  storage    finishes attach(A, h1)
    5s  storage    finishes attach(C, h2)
    6s  attacher   confirms attach(A, h1)
    6s  attacher   confirms attach(C, h2)
    7s  scheduler  tells h1 to run a#1: all its disks are attached
    7s  scheduler  tells h2 to run c#1: all its disks are attached
    8s  h1         mounts A
    8s  h2         mounts C
    9s  h1         starts a
    9s  h2         starts c
   10s  scheduler  learns that a#1 is running on h1
   10s  scheduler  learns that c#1 is running on h2
   30s  WORLD      slow A 20s
   30s  WORLD      crash h2
   50s  OPERATOR   drain h1
   50s  scheduler  tells h1 to stop a#1
   51s  h1         stops a
   52s  h1         unmounts A
   53s  scheduler  orders a#1 detached from h1, where none of its disks is mounted
   54s  attacher   sends detach(A, h1)
   55s  storage    begins detach(A, h1)
   56s  scheduler  has had no heartbeat from h2 for 30s
   56s  scheduler  finds no suitable host for c
   68s  scheduler  asks again: a#1 is still detaching
   69s  attacher   times out on detach(A, h1): outcome unknown, sends it again
   78s  storage    finishes detach(A, h1)
   79s  attacher   confirms detach(A, h1), which had timed out
   80s  scheduler  ends a#1, freeing 1 slot on h1
   80s  scheduler  places a#2 on h3, taking 1 slot
   81s  attacher   sends attach(A, h3)
   82s  storage    begins attach(A, h3)
   95s  scheduler  asks again: a#2 is still attaching
   96s  attacher   times out on attach(A, h3): outcome unknown, sends it again

At 100s, 2 services are waiting.
  a is not running, and is wanted anywhere
    waits for storage to confirm attach(A, h3) [in progress]
  c is not running, and is wanted anywhere
    waits for a suitable host
      h1: drained
      h2: silent
      h3: 1 slot needed, 0 free
  h1 has 1 of 1 slot free
  h2 has 0 of 1 slot free, and holds C [h2 is down]
  h3 has 0 of 1 slot free, and holds A (attaching)
