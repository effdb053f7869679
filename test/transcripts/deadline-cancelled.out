    0s  WORLD      storage takes 3s to 3s
    0s  OPERATOR   run a on h1
    0s  OPERATOR   run b on h2
    0s  scheduler  places a#1 on h1, taking 0 slots
    0s  scheduler  places b#1 on h2, taking 0 slots
    2s  scheduler  tells h1 to run a#1: all its disks are attached
    2s  scheduler  tells h2 to run b#1: all its disks are attached
    3s  h1         starts a
    3s  h2         starts b
    4s  scheduler  learns that a#1 is running on h1
    4s  scheduler  learns that b#1 is running on h2
   20s  OPERATOR   drain h1 within 20s
   20s  OPERATOR   drain h2 within 20s
   20s  OPERATOR   drain h3 within 25s
   20s  scheduler  finds no suitable host for a
   20s  scheduler  finds no suitable host for b
   30s  OPERATOR   drain h2
   40s  OPERATOR   undrain h1
   45s  scheduler  reaches the deadline for draining h3

At 60s, 1 service is waiting.
  a is running on h1, as wanted
  b is running on h2, and is wanted on h2
    waits for a suitable host
      h2: drained
  h1 has 0 of 0 slots free
  h2 has 0 of 0 slots free
  h3 has 0 of 0 slots free
