    0s  WORLD      storage takes 3s to 3s
    0s  OPERATOR   drain h2
    0s  OPERATOR   run a anywhere
    0s  scheduler  places a#1 on h1, taking 1 slot
    1s  attacher   sends attach(A, h1)
    2s  storage    begins attach(A, h1)
    5s  storage    finishes attach(A, h1)
    6s  attacher   confirms attach(A, h1)
    7s  scheduler  tells h1 to run a#1: all its disks are attached
    8s  h1         mounts A
    9s  h1         starts a
   10s  scheduler  learns that a#1 is running on h1
   30s  WORLD      cut h1
   56s  scheduler  has had no heartbeat from h1 for 30s
   56s  scheduler  finds no suitable host for a
   60s  OPERATOR   run c anywhere
   60s  scheduler  finds no suitable host for c
  120s  OPERATOR   undrain h2
  120s  scheduler  places c#1 on h2, taking 1 slot
  121s  attacher   sends attach(C, h2)
  122s  storage    begins attach(C, h2)
  125s  storage    finishes attach(C, h2)
  126s  attacher   confirms attach(C, h2)
  127s  scheduler  tells h2 to run c#1: all its disks are attached
  128s  h2         mounts C
  129s  h2         starts c
  130s  scheduler  learns that c#1 is running on h2

At 140s, 1 service is waiting.
  a is running on h1, and is wanted anywhere
    waits for a suitable host
      h1: silent
      h2: 1 slot needed, 0 free
  c is running on h2, as wanted
  h1 has 0 of 1 slot free, and holds A [h1 is cut off]
  h2 has 0 of 1 slot free, and holds C
