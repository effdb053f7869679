    0s  WORLD      storage takes 3s to 3s
    0s  OPERATOR   run a on h2
    0s  OPERATOR   run b on h3
    0s  OPERATOR   run c on h3
    0s  OPERATOR   run e on h1
    0s  OPERATOR   run f on h2
    0s  OPERATOR   run g on h1
    0s  scheduler  places a#1 on h2, taking 1 slot
    0s  scheduler  places b#1 on h3, taking 1 slot
    0s  scheduler  places c#1 on h3, taking 1 slot
    0s  scheduler  places e#1 on h1, taking 1 slot
    0s  scheduler  places f#1 on h2, taking 1 slot
    0s  scheduler  places g#1 on h1, taking 1 slot
    1s  attacher   sends attach(A, h2)
    1s  attacher   sends attach(B, h3)
    1s  attacher   sends attach(C, h3)
    1s  attacher   sends attach(E, h1)
    1s  attacher   sends attach(F, h2)
    1s  attacher   sends attach(G, h1)
    2s  storage    begins attach(A, h2)
    2s  storage    begins attach(B, h3)
    2s  storage    begins attach(C, h3)
    2s  storage    begins attach(E, h1)
    2s  storage    begins attach(F, h2)
    2s  storage    begins attach(G, h1)
    5s  storage    finishes attach(A, h2)
    5s  storage    finishes attach(B, h3)
    5s  storage    finishes attach(C, h3)
    5s  storage    finishes attach(E, h1)
    5s  storage    finishes attach(F, h2)
    5s  storage    finishes attach(G, h1)
    6s  attacher   confirms attach(A, h2)
    6s  attacher   confirms attach(B, h3)
    6s  attacher   confirms attach(C, h3)
    6s  attacher   confirms attach(E, h1)
    6s  attacher   confirms attach(F, h2)
    6s  attacher   confirms attach(G, h1)
    7s  scheduler  tells h2 to run a#1: all its disks are attached
    7s  scheduler  tells h3 to run b#1: all its disks are attached
    7s  scheduler  tells h3 to run c#1: all its disks are attached
    7s  scheduler  tells h1 to run e#1: all its disks are attached
    7s  scheduler  tells h2 to run f#1: all its disks are attached
    7s  scheduler  tells h1 to run g#1: all its disks are attached
    8s  h1         mounts E
    8s  h1         mounts G
    8s  h2         mounts A
    8s  h2         mounts F
    8s  h3         mounts B
    8s  h3         mounts C
    9s  h1         starts e
    9s  h1         starts g
    9s  h2         starts a
    9s  h2         starts f
    9s  h3         starts b
    9s  h3         starts c
   10s  scheduler  learns that e#1 is running on h1
   10s  scheduler  learns that g#1 is running on h1
   10s  scheduler  learns that a#1 is running on h2
   10s  scheduler  learns that f#1 is running on h2
   10s  scheduler  learns that b#1 is running on h3
   10s  scheduler  learns that c#1 is running on h3
   30s  OPERATOR   run d on h2
   30s  OPERATOR   move c to h2
   30s  OPERATOR   move e to h3
   30s  OPERATOR   move f to h1
   30s  scheduler  holds c back until pg can spare it
   30s  scheduler  places d#1 on h2, taking 1 slot
   30s  scheduler  holds e back until pg can spare it
   30s  scheduler  finds no suitable host for f
   31s  attacher   sends attach(D, h2)
   32s  storage    begins attach(D, h2)
   33s  OPERATOR   move a to h3
   33s  OPERATOR   move b to h2
   33s  OPERATOR   move g to h2
   33s  scheduler  tells h2 to stop a#1
   33s  scheduler  holds b back until slots on h2 are free
   33s  scheduler  holds g back until pg can spare it
   34s  h2         stops a
   35s  h2         unmounts A
   35s  storage    finishes attach(D, h2)
   36s  scheduler  orders a#1 detached from h2, where none of its disks is mounted
   36s  attacher   confirms attach(D, h2)
   37s  scheduler  tells h2 to run d#1: all its disks are attached
   37s  attacher   sends detach(A, h2)
   38s  storage    begins detach(A, h2)
   38s  h2         mounts D
   39s  h2         starts d

At 39s, 7 services are waiting.
  a is not running, and is wanted on h3
    waits for storage to confirm detach(A, h2) [in progress]
  b is running on h3, and is wanted on h2
    waits for 1 slot on h2, which has 0 free, and holds A (detaching), F, D
  c is running on h3, and is wanted on h2
    waits for pg to spare it: can't count on b, d
  d is running on h2, and is wanted on h2
    waits for h2 to confirm the start
  e is running on h1, and is wanted on h3
    waits for pg to spare it: can't count on b, d
  f is running on h2, and is wanted on h1
    waits for a suitable host
      h1: 1 slot needed, 0 free
  g is running on h1, and is wanted on h2
    waits for pg to spare it: can't count on b, d
  pg has 5 of 5 running and needs 3: short for 0s in all
  h1 has 0 of 2 slots free, and holds E, G
  h2 has 0 of 3 slots free, and holds A (detaching), F, D
  h3 has 0 of 2 slots free, and holds B, C
