# Reviews
All four bugs below have been fixed, and so has the second review's first point for the owner. README.md gives the
other points as limits.

## 2027-01-09, after deadlines were added
Two bugs, and neither is in the deadline's own rules. No run panicked or hung.

What I tried:
- The given cases and README.md's examples, which all match. Odd and huge times, deadlines that are cancelled or
  replaced in their own second, and scenarios that are empty, cut short, doubled or the program's own output.
- About 1.6 million random scenarios with swaps, groups and deadlines, some with faults. A separate script read each
  trace for services left past a deadline, waiting beside free room, or stopped for a move and never placed. In
  40,000 of them, a deadline that was far off also had to print just as an ordinary drain does.
- Eleven kinds of large scenario, with 1,000 to 10,000 services.

### Bug 1. A service that stopped for a swap loses its slot, and stays down for good
    zones z
    storage takes 3s to 3s
    host h1 in z slots 2
    host h2 in z slots 3
    host h3 in z slots 2
    disk A in z
    disk B in z
    disk C in z
    disk D in z
    disk E in z
    disk F in z
    disk G in z
    service a uses A
    service b uses B
    service c uses C
    service d uses D
    service e uses E
    service f uses F
    service g uses G
    group pg needs 3 of b c d e g
    run a on h2
    run b on h3
    run c on h3
    run e on h1
    run f on h2
    run g on h1
    at 30s run d on h2
    at 30s move c to h2
    at 30s move e to h3
    at 30s move f to h1
    at 33s move a to h3
    at 33s move b to h2
    at 33s move g to h2

**The right answer:** a ends up running on h3. It's stopped at 33s for a swap with b, and after that there's no event
and no fault. NOTES.md says that a swap's members "go before the group's other moves", that a ring keeps its room,
and that even if its partner is held back, a service that has stopped "keeps its claim".

**What it did:** at 40s d is running, so pg can spare two where it could spare one. In that second the scheduler
`holds b back until pg can spare it`, and stops g for another move. At 43s it `finds no suitable host for a`. When b
does leave h3, its slot goes to e, which was running on h1 until 70s. The run ends with:

    a is not running, and is wanted on h3
      waits for a suitable host
        h3: 1 slot needed, 0 free

With each `30s` changed to `33s`, or with no group, a gets to h3. It's rare: I saw it in four random scenarios, all
with groups. One had services with several disks, and there the slots went partly to a service that was down.

### Bug 2. Draining a large, full cluster a host at a time takes minutes
    awk 'BEGIN { print "zones z"
      for (h = 0; h < 2000; h++) print "host h" h " in z slots 5"
      for (s = 0; s < 10000; s++) print "disk d" s " in z\nservice s" s " uses d" s "\nrun s" s " anywhere"
      for (h = 0; h < 1000; h++) print "at 1m drain h" h " within " 3 * h "s" }'

**The right answer:** seconds. README.md gives about 10 seconds for a cluster of this size, and says that the cost
grows with a run's length. With every deadline at `2997s`, the run is as long, takes the same 5,000 services off, and
needs under 7 seconds.

**What it did:** it took 3m45s. With the deadlines 1s apart it took 91s, and with plain drains 1s apart, 70s.

### For the owner to decide
These are as README.md or NOTES.md describes them, but could hurt. The first four add their events to this:

    zones z
    host h1 in z slots 0
    host h2 in z slots 0
    service a
    service b
    service c
    group g needs 2 of a b c
    run a on h1
    run b on h1
    run c on h1

1. **A deadline may not empty its host.** With `at 20s drain h1 within 10s`, b and c stay for good, though the ticket
   says that they're taken off. This is the open question in NOTES.md.
2. **A deadline can strand members that had somewhere to go.** At 20s, `run b anywhere`, `run c anywhere` and
   `drain h1 within 0s`. a is listed first, so it's taken off with nowhere to go, and b and c are held on h1 for good
   beside an empty h2. Had they gone first, h1 would be empty and the group never short.
3. **A cancelled deadline can still get its host turned off.** `at 20s drain h1 within 10s`, `at 29s cut h1`,
   `at 31s undrain h1`. The stop for a isn't taken back, so h1 is turned off at 76s. That ends b and c, which had been
   held back. With a plain drain all three keep running. Is that within "takes no service off after it's cancelled"?
4. **On a silent host, a deadline takes a whole group.** At 20s, `cut h1` and `drain h1 within 1m`. All three are
   really running, and all are ended at 96s with nowhere to go.
5. **A member that's still starting is never held back,** even if it's really running and the reply is on its way. A
   deadline in that second left a group short for the rest of a run with no faults.
6. **A `stop` in the middle of a swap can leave it stuck for good.** If two members swap, one has stopped, and a third
   is then stopped, the group may not spare the second until the first is running, which needs the second's slot.
7. **Groups make a large swap slow.** 10,000 services that trade two full zones take 8s, and 2m28s in groups of three.

## 2027-01-09, a second look: outages, and who gets scarce room
Two more bugs. No run panicked or hung. I didn't retry the ones above, and the code hasn't changed since.

What I tried:
- 100,000 random scenarios with crashes, cuts and lags of every node, and lost, repeated and held messages. Where the
  faults were healed, a script read the last report for services left waiting beside room, or for an answer. Where
  they weren't, most runs were repeated with a later `--until`, to see whether they had ended too soon. Only 19 of
  those changed. I read ten, and in each `hold` was still delaying messages at random.
- 250,000 trades of places on full hosts, during which services start, another host fails, or the scheduler, attacher
  or storage restarts. A script looked for movers that stayed down and groups left short.
- Clusters of 10,000 services with storage or the attacher down, with lost messages, or with half the hosts crashed.
- Huge lags and storage times, trips of 0s, CRLF, a link or a folder as the file, and output to a full disk.

### Bug 1. A service that's down loses the only slot to one that's still running, and stays down for good
    zones z
    host h1 in z slots 1
    host h2 in z slots 1
    disk A in z
    disk B in z
    disk C in z
    service a uses A
    service b uses B
    service c uses C
    run a anywhere
    run b anywhere
    at 30s slow B 5m
    at 30s stop b
    at 30s drain h1
    at 40s run c anywhere

**The right answer:** c gets h2 when b's detach ends, and a keeps running on h1, so both are up. NOTES.md says that
"services that are down go first", and that slots are a mover's own only "once it has stopped for" them. When h2's
slot comes free at 345s, a hasn't been told to stop, and c has been waiting for five minutes.

**What it did:** at 40s it `finds no suitable host for c`, and at 345s it stops a and moves it to h2. The run ends with:

    a is running on h2, as wanted
    b is not running, as wanted
    c is not running, and is wanted anywhere
      waits for a suitable host
        h1: drained
        h2: 1 slot needed, 0 free

With `40s` changed to `30s`, c gets h2 and a stays up. c also loses if it was running on a third host and a deadline
took it off at 40s, though NOTES.md says that it then "counts as down". NOTES.md's "may still take them first" is the
only hint that the service which is down might not win.

### Bug 2. A storage outage in a large cluster takes minutes, if services wait for slots during it
    awk 'BEGIN { print "zones z\nat 1m crash storage\nat 50m restart storage"
      for (h = 0; h < 1000; h++) print "host h" h " in z slots 5"
      for (s = 0; s < 10000; s++) print "disk d" s " in z\nservice s" s " uses d" s
      for (s = 0; s < 5000; s++) print "run s" s " anywhere\nat 1m stop s" s "\nat 1m run s" s + 5000 " anywhere" }'

**The right answer:** seconds. This replaces 5,000 services with 5,000 others, and nothing changes while storage is
down. With `at 1m run` changed to `at 50m run`, the run is as long, prints as many lines, and takes 7s.

**What it did:** it took 2m21s. An outage of 10 minutes, of storage or of the attacher, takes about 30s. Unlike the
slow run above, this one has no drain, deadline or group.

### For the owner to decide
These follow NOTES.md, but could hurt. Both add their events to this:

    zones z
    host h1 in z slots 1
    host h2 in z slots 1
    host h3 in z slots 1
    disk A in z
    disk B in z
    disk C in z
    service a uses A
    service b uses B
    service c uses C

1. **A service on a dead host doesn't count as down, so a healthy one can take its only way out.** At 0s, `drain h3`,
   `run a anywhere` and `run c anywhere`. At 30s, `drain h1` and `crash h2`. At 2m, `undrain h3`. h2 has been silent
   since 56s, yet h3 goes to a, which was running well on h1, because it's listed first. c stays down for good.
2. **Another member's crash during a swap can leave a service down for good, even after the fault ends.** Add
   `group g needs 1 of a b c`, `run a on h1`, `run b on h2` and `run c anywhere`. At 30s, `slow A 1m`, `crash h3`,
   `move a to h2` and `move b to h1`. At 10m, `restart h3`. a stops, and b is then held back and keeps no room, so c
   fails over into the slot that b needed. a never runs again, and h3 ends empty. With no group, all three end as
   wanted. About 75 of the 250,000 trades left a mover down after a member was held back.
