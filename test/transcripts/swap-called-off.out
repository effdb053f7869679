    0s  WORLD      storage takes 3s to 3s
    0s  OPERATOR   run a on h1
    0s  OPERATOR   run b on h2
    0s  OPERATOR   run c on h3
    0s  scheduler  places a#1 on h1, taking 1 slot
    0s  scheduler  places b#1 on h2, taking 1 slot
    0s  scheduler  places c#1 on h3, taking 1 slot
    1s  attacher   sends attach(A, h1)
    1s  attacher   sends attach(B, h2)
    1s  attacher   sends attach(C, h3)
    2s  storage    begins attach(A, h1)
    2s  storage    begins attach(B, h2)
    2s  storage    begins attach(C, h3)
    5s  storage    finishes attach(A, h1)
    5s  storage    finishes attach(B, h2)
    5s  storage    finishes attach(C, h3)
    6s  attacher   confirms attach(A, h1)
    6s  attacher   confirms attach(B, h2)
    6s  attacher   confirms attach(C, h3)
    7s  scheduler  tells h1 to run a#1: all its disks are attached
    7s  scheduler  tells h2 to run b#1: all its disks are attached
    7s  scheduler  tells h3 to run c#1: all its disks are attached
    8s  h1         mounts A
    8s  h2         mounts B
    8s  h3         mounts C
    9s  h1         starts a
    9s  h2         starts b
    9s  h3         starts c
   10s  scheduler  learns that a#1 is running on h1
   10s  scheduler  learns that b#1 is running on h2
   10s  scheduler  learns that c#1 is running on h3
   20s  OPERATOR   move a to h2
   20s  OPERATOR   move b to h1
   20s  scheduler  tells h1 to stop a#1
   20s  scheduler  holds b back until slots on h1 are free
   21s  h1         stops a
   22s  h1         unmounts A
   23s  scheduler  orders a#1 detached from h1, where none of its disks is mounted
   24s  attacher   sends detach(A, h1)
   25s  OPERATOR   move b to h3
   25s  OPERATOR   move c to h2
   25s  storage    begins detach(A, h1)
   25s  scheduler  finds no suitable host for b
   25s  scheduler  finds no suitable host for c
   28s  storage    finishes detach(A, h1)
   29s  attacher   confirms detach(A, h1)
   30s  scheduler  ends a#1, freeing 1 slot on h1
   30s  scheduler  finds no suitable host for a
   40s  OPERATOR   explain

At 40s, 3 services are waiting.
  a is not running, and is wanted on h2
    waits for a suitable host
      h2: 1 slot needed, 0 free
  b is running on h2, and is wanted on h3
    waits for a suitable host
      h3: 1 slot needed, 0 free
  c is running on h3, and is wanted on h2
    waits for a suitable host
      h2: 1 slot needed, 0 free
  h1 has 1 of 1 slot free
  h2 has 0 of 1 slot free, and holds B
  h3 has 0 of 1 slot free, and holds C

   45s  OPERATOR   move a to h1
   45s  scheduler  places a#2 on h1, taking 1 slot
   45s  scheduler  tells h2 to stop b#1
   45s  scheduler  holds c back until slots on h2 are free
   46s  attacher   sends attach(A, h1)
   46s  h2         stops b
   47s  storage    begins attach(A, h1)
   47s  h2         unmounts B
   48s  scheduler  orders b#1 detached from h2, where none of its disks is mounted
   49s  attacher   sends detach(B, h2)
   50s  storage    begins detach(B, h2)
   50s  storage    finishes attach(A, h1)
   51s  attacher   confirms attach(A, h1)
   52s  scheduler  tells h1 to run a#2: all its disks are attached
   53s  h1         mounts A
   53s  storage    finishes detach(B, h2)
   54s  attacher   confirms detach(B, h2)
   54s  h1         starts a
   55s  scheduler  ends b#1, freeing 1 slot on h2
   55s  scheduler  learns that a#2 is running on h1
   55s  scheduler  holds b back until slots on h3 are free
   55s  scheduler  tells h3 to stop c#1
   56s  h3         stops c
   57s  h3         unmounts C
   58s  scheduler  orders c#1 detached from h3, where none of its disks is mounted
   59s  attacher   sends detach(C, h3)
   60s  storage    begins detach(C, h3)
   63s  storage    finishes detach(C, h3)
   64s  attacher   confirms detach(C, h3)
   65s  scheduler  ends c#1, freeing 1 slot on h3
   65s  scheduler  places b#2 on h3, taking 1 slot
   65s  scheduler  places c#2 on h2, taking 1 slot
   66s  attacher   sends attach(B, h3)
   66s  attacher   sends attach(C, h2)
   67s  storage    begins attach(B, h3)
   67s  storage    begins attach(C, h2)
   70s  storage    finishes attach(B, h3)
   70s  storage    finishes attach(C, h2)
   71s  attacher   confirms attach(B, h3)
   71s  attacher   confirms attach(C, h2)
   72s  scheduler  tells h3 to run b#2: all its disks are attached
   72s  scheduler  tells h2 to run c#2: all its disks are attached
   73s  h2         mounts C
   73s  h3         mounts B
   74s  h2         starts c
   74s  h3         starts b
   75s  scheduler  learns that c#2 is running on h2
   75s  scheduler  learns that b#2 is running on h3

At 90s, no service is waiting.
  a is running on h1, as wanted
  b is running on h3, as wanted
  c is running on h2, as wanted
  h1 has 0 of 1 slot free, and holds A
  h2 has 0 of 1 slot free, and holds C
  h3 has 0 of 1 slot free, and holds B
