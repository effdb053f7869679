    0s  WORLD      storage takes 3s to 3s
    0s  OPERATOR   run a on e1
    0s  OPERATOR   run b on w1
    0s  scheduler  places a#1 on e1, taking 1 slot
    0s  scheduler  places b#1 on w1, taking 1 slot
    1s  attacher   sends attach(A, e1)
    1s  attacher   sends attach(B, w1)
    2s  storage    begins attach(A, e1)
    2s  storage    begins attach(B, w1)
    5s  storage    finishes attach(A, e1)
    5s  storage    finishes attach(B, w1)
    6s  attacher   confirms attach(A, e1)
    6s  attacher   confirms attach(B, w1)
    7s  scheduler  tells e1 to run a#1: all its disks are attached
    7s  scheduler  tells w1 to run b#1: all its disks are attached
    8s  e1         mounts A
    8s  w1         mounts B
    9s  e1         starts a
    9s  w1         starts b
   10s  scheduler  learns that a#1 is running on e1
   10s  scheduler  learns that b#1 is running on w1
   20s  WORLD      slow B 10s
   20s  OPERATOR   stop b
   20s  OPERATOR   move a to w1
   20s  scheduler  holds a back until slots on w1 are free
   20s  scheduler  tells w1 to stop b#1
   21s  w1         stops b
   22s  w1         unmounts B
   23s  scheduler  orders b#1 detached from w1, where none of its disks is mounted
   24s  attacher   sends detach(B, w1)
   25s  OPERATOR   run c on w2
   25s  storage    begins detach(B, w1)
   25s  scheduler  finds no suitable host for a
   25s  scheduler  places c#1 on w2, taking 1 slot
   26s  attacher   sends attach(C, w2)
   27s  storage    begins attach(C, w2)
   30s  storage    finishes attach(C, w2)
   31s  attacher   confirms attach(C, w2)
   32s  scheduler  tells w2 to run c#1: all its disks are attached
   33s  w2         mounts C
   34s  w2         starts c
   35s  scheduler  learns that c#1 is running on w2
   38s  scheduler  asks again: b#1 is still detaching
   38s  storage    finishes detach(B, w1)
   39s  attacher   confirms detach(B, w1)
   40s  scheduler  ends b#1, freeing 1 slot on w1

At 60s, 1 service is waiting.
  a is running on e1, and is wanted on w1
    waits for a suitable host
      w1: too close to c
  b is not running, as wanted
  c is running on w2, as wanted
  pg has 2 of 2 running and needs 0: short for 0s in all
  e1 has 0 of 1 slot free, and holds A
  w1 has 1 of 1 slot free
  w2 has 0 of 1 slot free, and holds C
