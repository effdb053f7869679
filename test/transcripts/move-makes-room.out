    0s  WORLD      storage takes 3s to 3s
    0s  OPERATOR   run a anywhere
    0s  OPERATOR   run b anywhere
    0s  scheduler  places a#1 on h1, taking 1 slot
    0s  scheduler  places b#1 on h2, taking 1 slot
    1s  attacher   sends attach(A, h1)
    1s  attacher   sends attach(B, h2)
    2s  storage    begins attach(A, h1)
    2s  storage    begins attach(B, h2)
    5s  storage    finishes attach(A, h1)
    5s  storage    finishes attach(B, h2)
    6s  attacher   confirms attach(A, h1)
    6s  attacher   confirms attach(B, h2)
    7s  scheduler  tells h1 to run a#1: all its disks are attached
    7s  scheduler  tells h2 to run b#1: all its disks are attached
    8s  h1         mounts A
    8s  h2         mounts B
    9s  h1         starts a
    9s  h2         starts b
   10s  scheduler  learns that a#1 is running on h1
   10s  scheduler  learns that b#1 is running on h2
   30s  WORLD      slow B 20s
   30s  OPERATOR   stop b
   30s  OPERATOR   move a to h2
   30s  scheduler  holds a back until slots on h2 are free
   30s  scheduler  tells h2 to stop b#1
   31s  h2         stops b
   32s  h2         unmounts B
   33s  scheduler  orders b#1 detached from h2, where none of its disks is mounted
   34s  attacher   sends detach(B, h2)
   35s  storage    begins detach(B, h2)
   40s  OPERATOR   run c anywhere
   40s  scheduler  holds c back until slots on h1 are free
   48s  scheduler  asks again: b#1 is still detaching
   49s  attacher   times out on detach(B, h2): outcome unknown, sends it again
   58s  storage    finishes detach(B, h2)
   59s  attacher   confirms detach(B, h2), which had timed out
   60s  scheduler  ends b#1, freeing 1 slot on h2
   60s  scheduler  tells h1 to stop a#1
   61s  h1         stops a
   62s  h1         unmounts A
   63s  scheduler  orders a#1 detached from h1, where none of its disks is mounted
   64s  attacher   sends detach(A, h1)
   65s  storage    begins detach(A, h1)
   68s  storage    finishes detach(A, h1)
   69s  attacher   confirms detach(A, h1)
   70s  scheduler  ends a#1, freeing 1 slot on h1
   70s  scheduler  places a#2 on h2, taking 1 slot
   70s  scheduler  places c#1 on h1, taking 1 slot
   71s  attacher   sends attach(A, h2)
   71s  attacher   sends attach(C, h1)
   72s  storage    begins attach(A, h2)
   72s  storage    begins attach(C, h1)
   75s  storage    finishes attach(A, h2)
   75s  storage    finishes attach(C, h1)
   76s  attacher   confirms attach(A, h2)
   76s  attacher   confirms attach(C, h1)
   77s  scheduler  tells h2 to run a#2: all its disks are attached
   77s  scheduler  tells h1 to run c#1: all its disks are attached
   78s  h1         mounts C
   78s  h2         mounts A
   79s  h1         starts c
   79s  h2         starts a
   80s  scheduler  learns that c#1 is running on h1
   80s  scheduler  learns that a#2 is running on h2

At 100s, no service is waiting.
  a is running on h2, as wanted
  b is not running, as wanted
  c is running on h1, as wanted
  h1 has 0 of 1 slot free, and holds C
  h2 has 0 of 1 slot free, and holds A
