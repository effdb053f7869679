    0s  WORLD      storage takes 3s to 3s
    0s  OPERATOR   run a on h1
    0s  OPERATOR   run b on h1
    0s  OPERATOR   run c on h1
    0s  OPERATOR   run old on h2
    0s  scheduler  places a#1 on h1, taking 1 slot
    0s  scheduler  places b#1 on h1, taking 1 slot
    0s  scheduler  places c#1 on h1, taking 1 slot
    0s  scheduler  places old#1 on h2, taking 3 slots
    1s  attacher   sends attach(A, h1)
    1s  attacher   sends attach(B, h1)
    1s  attacher   sends attach(C, h1)
    1s  attacher   sends attach(X, h2)
    1s  attacher   sends attach(Y, h2)
    1s  attacher   sends attach(Z, h2)
    2s  storage    begins attach(A, h1)
    2s  storage    begins attach(B, h1)
    2s  storage    begins attach(C, h1)
    2s  storage    begins attach(X, h2)
    2s  storage    begins attach(Y, h2)
    2s  storage    begins attach(Z, h2)
    5s  storage    finishes attach(A, h1)
    5s  storage    finishes attach(B, h1)
    5s  storage    finishes attach(C, h1)
    5s  storage    finishes attach(X, h2)
    5s  storage    finishes attach(Y, h2)
    5s  storage    finishes attach(Z, h2)
    6s  attacher   confirms attach(A, h1)
    6s  attacher   confirms attach(B, h1)
    6s  attacher   confirms attach(C, h1)
    6s  attacher   confirms attach(X, h2)
    6s  attacher   confirms attach(Y, h2)
    6s  attacher   confirms attach(Z, h2)
    7s  scheduler  tells h1 to run a#1: all its disks are attached
    7s  scheduler  tells h1 to run b#1: all its disks are attached
    7s  scheduler  tells h1 to run c#1: all its disks are attached
    7s  scheduler  tells h2 to run old#1: all its disks are attached
    8s  h1         mounts A
    8s  h1         mounts B
    8s  h1         mounts C
    8s  h2         mounts X
    9s  h1         starts a
    9s  h1         starts b
    9s  h1         starts c
    9s  h2         mounts Y
   10s  scheduler  learns that a#1 is running on h1
   10s  scheduler  learns that b#1 is running on h1
   10s  scheduler  learns that c#1 is running on h1
   10s  h2         mounts Z
   11s  h2         starts old
   12s  scheduler  learns that old#1 is running on h2
   20s  WORLD      slow Z 10s
   20s  OPERATOR   stop old
   20s  OPERATOR   move a to h2
   20s  OPERATOR   move b to h2
   20s  OPERATOR   move c to h2
   20s  scheduler  holds a back until slots on h2 are free
   20s  scheduler  holds b back until slots on h2 are free
   20s  scheduler  holds c back until slots on h2 are free
   20s  scheduler  tells h2 to stop old#1
   21s  h2         stops old
   22s  h2         unmounts Z
   23s  h2         unmounts Y
   24s  h2         unmounts X
   25s  OPERATOR   run db on h2
   25s  OPERATOR   explain
   25s  scheduler  orders old#1 detached from h2, where none of its disks is mounted
   25s  scheduler  finds no suitable host for b
   25s  scheduler  finds no suitable host for c
   25s  scheduler  holds db back until slots on h2 are free

At 25s, 5 services are waiting.
  a is running on h1, and is wanted on h2
    waits for 1 slot on h2, which has 0 free, and holds X (detaching), Y (detaching), Z (detaching)
  b is running on h1, and is wanted on h2
    waits for a suitable host
      h2: 1 slot needed, 0 free
  c is running on h1, and is wanted on h2
    waits for a suitable host
      h2: 1 slot needed, 0 free
  old is not running, and is wanted stopped
    waits for the attacher to answer detach(old#1, h2)
  db is not running, and is wanted on h2
    waits for 2 slots on h2, which has 0 free, and holds X (detaching), Y (detaching), Z (detaching)
  h1 has 0 of 3 slots free, and holds A, B, C
  h2 has 0 of 3 slots free, and holds X (detaching), Y (detaching), Z (detaching)

   26s  attacher   sends detach(X, h2)
   26s  attacher   sends detach(Y, h2)
   26s  attacher   sends detach(Z, h2)
   27s  storage    begins detach(X, h2)
   27s  storage    begins detach(Y, h2)
   27s  storage    begins detach(Z, h2)
   30s  storage    finishes detach(X, h2)
   30s  storage    finishes detach(Y, h2)
   31s  attacher   confirms detach(X, h2)
   31s  attacher   confirms detach(Y, h2)
   40s  scheduler  asks again: old#1 is still detaching
   40s  storage    finishes detach(Z, h2)
   41s  attacher   confirms detach(Z, h2)
   42s  scheduler  ends old#1, freeing 3 slots on h2
   42s  scheduler  tells h1 to stop a#1
   42s  scheduler  places db#1 on h2, taking 2 slots
   43s  attacher   sends attach(data, h2)
   43s  attacher   sends attach(log, h2)
   43s  h1         stops a
   44s  storage    begins attach(data, h2)
   44s  storage    begins attach(log, h2)
   44s  h1         unmounts A
   45s  scheduler  orders a#1 detached from h1, where none of its disks is mounted
   46s  attacher   sends detach(A, h1)
   47s  storage    begins detach(A, h1)
   47s  storage    finishes attach(data, h2)
   47s  storage    finishes attach(log, h2)
   48s  attacher   confirms attach(data, h2)
   48s  attacher   confirms attach(log, h2)
   49s  scheduler  tells h2 to run db#1: all its disks are attached
   50s  h2         mounts data
   50s  storage    finishes detach(A, h1)
   51s  attacher   confirms detach(A, h1)
   51s  h2         mounts log
   52s  scheduler  ends a#1, freeing 1 slot on h1
   52s  scheduler  places a#2 on h2, taking 1 slot
   52s  h2         starts db
   53s  scheduler  learns that db#1 is running on h2
   53s  attacher   sends attach(A, h2)
   54s  storage    begins attach(A, h2)
   57s  storage    finishes attach(A, h2)
   58s  attacher   confirms attach(A, h2)
   59s  scheduler  tells h2 to run a#2: all its disks are attached
   60s  h2         mounts A
   61s  h2         starts a
   62s  scheduler  learns that a#2 is running on h2

At 70s, 2 services are waiting.
  a is running on h2, as wanted
  b is running on h1, and is wanted on h2
    waits for a suitable host
      h2: 1 slot needed, 0 free
  c is running on h1, and is wanted on h2
    waits for a suitable host
      h2: 1 slot needed, 0 free
  old is not running, as wanted
  db is running on h2, as wanted
  h1 has 1 of 3 slots free, and holds B, C
  h2 has 0 of 3 slots free, and holds A, data, log
