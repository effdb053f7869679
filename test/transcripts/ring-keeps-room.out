    0s  WORLD      storage takes 3s to 3s
    0s  OPERATOR   run a on h1
    0s  OPERATOR   run b on h2
    0s  OPERATOR   run c on h3
    0s  scheduler  places a#1 on h1, taking 1 slot
    0s  scheduler  places b#1 on h2, taking 1 slot
    0s  scheduler  places c#1 on h3, taking 1 slot
    1s  attacher   sends attach(A, h1)
    1s  attacher   sends attach(B, h2)
    1s  attacher   sends attach(C, h3)
    2s  storage    begins attach(A, h1)
    2s  storage    begins attach(B, h2)
    2s  storage    begins attach(C, h3)
    5s  storage    finishes attach(A, h1)
    5s  storage    finishes attach(B, h2)
    5s  storage    finishes attach(C, h3)
    6s  attacher   confirms attach(A, h1)
    6s  attacher   confirms attach(B, h2)
    6s  attacher   confirms attach(C, h3)
    7s  scheduler  tells h1 to run a#1: all its disks are attached
    7s  scheduler  tells h2 to run b#1: all its disks are attached
    7s  scheduler  tells h3 to run c#1: all its disks are attached
    8s  h1         mounts A
    8s  h2         mounts B
    8s  h3         mounts C
    9s  h1         starts a
    9s  h2         starts b
    9s  h3         starts c
   10s  scheduler  learns that a#1 is running on h1
   10s  scheduler  learns that b#1 is running on h2
   10s  scheduler  learns that c#1 is running on h3
   20s  OPERATOR   move a to h2
   20s  OPERATOR   move b to h3
   20s  OPERATOR   move c to h1
   20s  scheduler  tells h1 to stop a#1
   20s  scheduler  tells h2 to stop b#1
   20s  scheduler  holds c back until slots on h1 are free
   21s  h1         stops a
   21s  h2         stops b
   22s  OPERATOR   run d anywhere
   22s  scheduler  finds no suitable host for d
   22s  h1         unmounts A
   22s  h2         unmounts B
   23s  scheduler  orders a#1 detached from h1, where none of its disks is mounted
   23s  scheduler  orders b#1 detached from h2, where none of its disks is mounted
   24s  attacher   sends detach(A, h1)
   24s  attacher   sends detach(B, h2)
   25s  OPERATOR   explain
   25s  storage    begins detach(A, h1)
   25s  storage    begins detach(B, h2)

At 25s, 4 services are waiting.
  d is not running, and is wanted anywhere
    waits for a suitable host
      h1, h2, h3: 1 slot needed, 0 free
  a is not running, and is wanted on h2
    waits for storage to confirm detach(A, h1) [in progress]
  b is not running, and is wanted on h3
    waits for storage to confirm detach(B, h2) [in progress]
  c is running on h3, and is wanted on h1
    waits for 1 slot on h1, which has 0 free, and holds A (detaching)
  h1 has 0 of 1 slot free, and holds A (detaching)
  h2 has 0 of 1 slot free, and holds B (detaching)
  h3 has 0 of 1 slot free, and holds C

   28s  storage    finishes detach(A, h1)
   28s  storage    finishes detach(B, h2)
   29s  attacher   confirms detach(A, h1)
   29s  attacher   confirms detach(B, h2)
   30s  scheduler  ends a#1, freeing 1 slot on h1
   30s  scheduler  ends b#1, freeing 1 slot on h2
   30s  scheduler  places a#2 on h2, taking 1 slot
   30s  scheduler  holds b back until slots on h3 are free
   30s  scheduler  tells h3 to stop c#1
   31s  attacher   sends attach(A, h2)
   31s  h3         stops c
   32s  storage    begins attach(A, h2)
   32s  h3         unmounts C
   33s  scheduler  orders c#1 detached from h3, where none of its disks is mounted
   34s  attacher   sends detach(C, h3)
   35s  storage    begins detach(C, h3)
   35s  storage    finishes attach(A, h2)
   36s  attacher   confirms attach(A, h2)
   37s  scheduler  tells h2 to run a#2: all its disks are attached
   38s  h2         mounts A
   38s  storage    finishes detach(C, h3)
   39s  attacher   confirms detach(C, h3)
   39s  h2         starts a
   40s  scheduler  ends c#1, freeing 1 slot on h3
   40s  scheduler  learns that a#2 is running on h2
   40s  scheduler  places b#2 on h3, taking 1 slot
   40s  scheduler  places c#2 on h1, taking 1 slot
   41s  attacher   sends attach(B, h3)
   41s  attacher   sends attach(C, h1)
   42s  storage    begins attach(B, h3)
   42s  storage    begins attach(C, h1)
   45s  storage    finishes attach(B, h3)
   45s  storage    finishes attach(C, h1)
   46s  attacher   confirms attach(B, h3)
   46s  attacher   confirms attach(C, h1)
   47s  scheduler  tells h3 to run b#2: all its disks are attached
   47s  scheduler  tells h1 to run c#2: all its disks are attached
   48s  h1         mounts C
   48s  h3         mounts B
   49s  h1         starts c
   49s  h3         starts b
   50s  scheduler  learns that c#2 is running on h1
   50s  scheduler  learns that b#2 is running on h3

At 70s, 1 service is waiting.
  d is not running, and is wanted anywhere
    waits for a suitable host
      h1, h2, h3: 1 slot needed, 0 free
  a is running on h2, as wanted
  b is running on h3, as wanted
  c is running on h1, as wanted
  h1 has 0 of 1 slot free, and holds C
  h2 has 0 of 1 slot free, and holds A
  h3 has 0 of 1 slot free, and holds B
