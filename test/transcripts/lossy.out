    0s  WORLD      storage takes 3s to 3s
    0s  WORLD      lose 50%
    0s  OPERATOR   run db on h1
    0s  scheduler  places db#1 on h1, taking 1 slot
    1s  attacher   sends attach(data, h1)
    2s  storage    begins attach(data, h1)
    5s  storage    finishes attach(data, h1)
    5s  network    loses the reply to attach(data, h1)
   15s  scheduler  asks again: db#1 is still attaching
   15s  network    loses attach(db#1, h1)
   16s  attacher   times out on attach(data, h1): outcome unknown, sends it again
   18s  attacher   confirms attach(data, h1), which had timed out
   18s  network    loses the reply to attach(db#1, h1)
   45s  scheduler  asks again: db#1 is still attaching
   46s  network    loses the reply to attach(db#1, h1)
   75s  scheduler  asks again: db#1 is still attaching
   75s  network    loses attach(db#1, h1)
  105s  scheduler  asks again: db#1 is still attaching
  105s  network    loses attach(db#1, h1)
  135s  scheduler  asks again: db#1 is still attaching
  135s  network    loses attach(db#1, h1)
  165s  scheduler  asks again: db#1 is still attaching
  165s  network    loses attach(db#1, h1)
  195s  scheduler  asks again: db#1 is still attaching
  195s  network    loses attach(db#1, h1)
  225s  scheduler  asks again: db#1 is still attaching
  225s  network    loses attach(db#1, h1)
  255s  scheduler  asks again: db#1 is still attaching
  255s  network    loses attach(db#1, h1)
  285s  scheduler  asks again: db#1 is still attaching
  286s  network    loses the reply to attach(db#1, h1)
  315s  scheduler  asks again: db#1 is still attaching
  315s  network    loses attach(db#1, h1)
  345s  scheduler  asks again: db#1 is still attaching
  347s  scheduler  tells h1 to run db#1: all its disks are attached
  348s  h1         mounts data
  349s  h1         starts db
  350s  scheduler  learns that db#1 is running on h1

At 653s, no service is waiting.
  db is running on h1, as wanted
  h1 has 0 of 1 slot free, and holds data
