    0s  WORLD      storage takes 3s to 3s
    0s  OPERATOR   drain h3
    0s  OPERATOR   run a anywhere
    0s  OPERATOR   run c anywhere
    0s  scheduler  places a#1 on h1, taking 1 slot
    0s  scheduler  places c#1 on h2, taking 1 slot
    1s  attacher   sends attach(A, h1)
    1s  attacher   sends attach(C, h2)
    2s  storage    begins attach(A, h1)
    2s  storage    begins attach(C, h2)
    5s  storage    finishes attach(A, h1)
    5s  storage    finishes attach(C, h2)
    6s  attacher   confirms attach(A, h1)
    6s  attacher   confirms attach(C, h2)
    7s  scheduler  tells h1 to run a#1: all its disks are attached
    7s  scheduler  tells h2 to run c#1: all its disks are attached
    8s  h1         mounts A
    8s  h2         mounts C
    9s  h1         starts a
    9s  h2         starts c
   10s  scheduler  learns that a#1 is running on h1
   10s  scheduler  learns that c#1 is running on h2
   30s  OPERATOR   drain h1
   30s  WORLD      crash h2
   30s  scheduler  finds no suitable host for a
   56s  scheduler  has had no heartbeat from h2 for 30s
   56s  scheduler  finds no suitable host for c
  120s  OPERATOR   undrain h3
  120s  scheduler  tells h2 to stop c#1
  135s  scheduler  asks to turn h2 off: c#1 may still be running
  137s  scheduler  learns that h2 is off
  137s  scheduler  orders c#1 detached BY FORCE: h2 is confirmed unable to write
  138s  attacher   sends force_detach(C, h2)
  139s  storage    begins force_detach(C, h2)
  142s  storage    finishes force_detach(C, h2)
  143s  attacher   confirms force_detach(C, h2)
  144s  scheduler  ends c#1, freeing 1 slot on h2
  144s  scheduler  places c#2 on h3, taking 1 slot
  145s  attacher   sends attach(C, h3)
  146s  storage    begins attach(C, h3)
  149s  storage    finishes attach(C, h3)
  150s  attacher   confirms attach(C, h3)
  151s  scheduler  tells h3 to run c#2: all its disks are attached
  152s  h3         mounts C
  153s  h3         starts c
  154s  scheduler  learns that c#2 is running on h3

At 170s, 1 service is waiting.
  a is running on h1, and is wanted anywhere
    waits for a suitable host
      h1: drained
      h2: off
      h3: 1 slot needed, 0 free
  c is running on h3, as wanted
  h1 has 0 of 1 slot free, and holds A
  h2 has 1 of 1 slot free [h2 is down]
  h3 has 0 of 1 slot free, and holds C
