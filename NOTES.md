# Notes

## Open questions
- Should a running service give way even if its move would make room for a third one that's down? Rule 14 has
  no exception for that, so here it does, even to a service on a silent host. The third gets the room itself
  if it fits there, and may otherwise be left with no host.
- Should rule 15 hold once a swap can't be finished, as when the operator sends its running member elsewhere?
  Here it does, so that member joins no new swap that would give its slots away. All of them may then wait until
  the operator moves or stops the service that's down.

## Rules that must always hold
1. No disk ever has two hosts that can write to it. No service ever runs on two hosts, even if it
   has no disks.
2. A disk is never pulled from under a host that's using it. It's detached by force only after its
   old host is confirmed unable to write.
3. No host is given more disks than it has slots, counting those whose attachment is uncertain.
4. A service is placed only on a host where all its disks can attach, and where the operator wants
   it at that moment. It's never placed on a host that's drained, silent or off, or that may still be
   turned off.
5. A service starts only when all its disks are attached to its host and mounted there.
6. The scheduler asks to turn a host off only when a stop times out while that host is silent.
7. Once the faults end, each service gets to where the operator wants it, or the report says what
   it's waiting for.
8. The trace and the report are true. A stopped service is "as wanted" only once it holds no disk.
9. A request to turn a host off never ends a service that was placed there after the request was made,
   however messages are lost, repeated or delayed.
10. Once the faults end, a host that's on and heard can be placed on again without a reboot.
11. No move or drain stops a serving member of a group unless the scheduler counts on as many others as
    the group needs, however messages are lost, repeated or delayed.
12. Two members of a spread group never have placements on one host, or, if it's spread by zone, in one
    zone.
13. A deadline takes no service off its host early, or after it has been cancelled or replaced, and none
    off any other host.
14. Except to finish a ring, no healthy service is stopped to take room that would fit one which is down,
    or on a silent host, and has nowhere to go.
15. A service that has stopped for a swap never loses its slots to one that's still running.

## Other rules
- A host is confirmed unable to write when the power service says that it's off, or the host itself
  reports that it has rebooted since. Silence never confirms it.
- Each command for a disk has a number, and storage refuses one that's older than the last it took. It
  checks nothing else: not slots, not zones, and not a second host.
- Two services may not share a disk, and a scenario that tries is refused.
- `on HOST` and `move` pin a service. If that host fails, the service waits for it.
- A service that's wanted stays where it is, even on a drained or silent host, until it has somewhere
  to go or the drain's deadline is reached. If it's running on a host that's up, it also waits until
  slots there are free, and aren't promised to a service that's down.
- A service that's down, and would otherwise have nowhere to go, takes the slots or the zone that running
  ones are only waiting for, in that same second. They go elsewhere, or wait for a suitable host. It takes
  nothing if their moves make room for it, or if the room would come only from their swap.
- A service on a silent host takes room in the same way, but after those that are known to be down. Those
  include one whose host has rebooted or is off, and one that was still attaching to a silent host.
- Once a drain's deadline is reached, the services that are attaching, starting or running on the host are
  taken off it, and their wishes stay. Each counts as down from that second, and keeps no slots, even if
  some were free for it. One that had already stopped for a move keeps what it had.
- `undrain` cancels a deadline, and a later `drain` replaces it with its own or with none, even in its own
  second or after it has passed. Neither takes back a stop that has been ordered.
- A scheduler that's down at a deadline reaches it when it restarts. Deadlines that are reached in one
  second are printed in the order of the `host` lines, after what the scheduler learns from its messages.
- Once it has stopped for free slots, they're its own. Another service goes elsewhere, or waits. They're
  given up if it's no longer wanted there, or the host can no longer be placed on. A service that's
  stopped because its host is silent counts as down, and keeps no slots.
- Services on full hosts can swap, or move round in a ring. Some of them stop first to make room, but
  only once their hosts need no other detach to have room for all who wait for them. Until the ring is
  done, a service that's started, goes down or has to move later gets only the room that's left over on its
  hosts. A ring keeps that room even for a member that's still running, unless its group holds it back.
- If a ring can't be finished, its running members join no other ring that would leave a stopped one without
  a host. That lasts until the stopped one is placed, or can no longer go to the host that it stopped for.
- A chain of moves over full hosts keeps its services up, so they go one at a time. About 290 fit in
  the hour after a script.
- A service that's where it's wanted is never moved to make room for another.
- Placing is greedy, so it may miss a tight arrangement, such as a trade of several services for one,
  but it leaves no ring waiting in which each fits in place of the next, unless groups are in the way.
  Services that are down go first, and each gets the host that it fits most tightly, preferring one
  whose slots are free already.
- Rule 14 is about room that's free, being cleared, or left by a move that has been chosen. No other moves are
  sought to make room. If services in need could only take room from each other in a circle, a healthy one may
  have a slot that would otherwise stay unused.
- A member of a group is serving if the scheduler has learned that it's running, hasn't told it to stop,
  and takes that boot of its host to be up. The scheduler counts on it, unless it's wanted stopped or its
  host may still be turned off.
- A serving member that has to move is held back unless the scheduler counts on as many others as the
  group needs. Of those that could stop in one second, the first listed go. `stop`, and leaving a silent
  or dead host, are never held back. One that's held back keeps nothing but the place where it runs.
- A group's listed order is that of the `service` lines, both for who goes first and for the names in a
  reason.
- Past a deadline, a serving member takes its turn like any other mover, but needs nowhere to go. While it's
  down, its group has one fewer to spare. A deadline never overrides a group.
- A swap or ring begins only if each group can spare all its members in it at once, and those then go
  before the group's other moves, which can't count on them even while they still run. Otherwise they're
  held back, and can't count on each other. Rings that share a host go one at a time if they have to, but
  one that could be spared may be missed among those that can't.
- While its group can spare it, a running member of a swap or ring that has begun keeps its turn and its room,
  whatever other moves become possible.
- If a group can no longer spare a running member of a swap that has begun, it's held back, and keeps no
  room on its new host. The service that has stopped for its slot stays down, and keeps its claim. Once the
  member can be spared again, it takes room that healthy services are only waiting for.
- A group's movers are tried in listed order, and after four that can't stop, several at a time. Where
  two that are tried together want the same room, one that's past a deadline gets it, or else the one
  that's harder to place.
- A member that's held back has no other reason in the report, even if its host has crashed unnoticed.
  While the scheduler is down it waits for that, like any other service.
- A member of a spread group isn't placed, or stopped to move, where another has a placement that hasn't
  ended, even if it's pinned there. One that has stopped for a move keeps its new host or zone from the
  others, even if it has no disks.
- Hosts send a heartbeat every 5s, and are silent after 30s without one. Time in which the scheduler
  hears from nobody doesn't count, after its first 5s. Attaching to a host that falls silent is
  abandoned.
- An order times out after 15s, and is then repeated every 30s for as long as it takes.
- A host is turned off when a stop times out while it's silent. That ends all its services, even
  those with nowhere else to go, and it stays off until the script restarts it.
- A scheduler that has restarted, or has heard from nobody for 15s or more, asks to turn no host off
  until 15s after the next message that it hears. Meanwhile a stop that times out is only sent again.
- A heartbeat from a boot that the scheduler has asked to turn off makes it take the request back. The
  take-back is repeated like an order, even if the host falls silent again, until it's confirmed, the
  boot is known to be over, or a new request is made. Until then the host keeps its services, but
  nothing is placed on it or stopped to move there.
- Power refuses a request that has been taken back, and carries out one that arrives first. No take-back
  or confirmation counts against a later request. To a take-back for a boot that's over, power says that
  the host is off.
- A host can't be named `network`, `WORLD` or `OPERATOR`. A zone, a disk or a service can.
- `restart` does nothing to a node that's up. To reboot a host, crash it first.
- A crashed attacher forgets everything. A crashed scheduler, storage service or power service keeps
  what it knows, and misses its messages. The operator's wishes are recorded while the scheduler is down.
- The trace leaves out heartbeats, messages that are lost because a node is down or cut off, and the
  arrival of a message that its node has no use for, unless it's a late order. If the scheduler gives a
  service two orders in one second, both are printed, and only the second is sent.
- What the scheduler "learns", and a reason outside square brackets, is what it last heard. So a host
  that has restarted is still "off" until its heartbeat gets through.
- Without `--until`, a run ends when the script is done, storage is idle, and nothing has changed for
  5 minutes plus three of the slowest trips so far. While the network loses from 1% to 99% of
  messages, no service may be waiting either. At the latest, it ends an hour after the script. A deadline
  that hasn't been cancelled or replaced counts as an event of the script, even if the scheduler is down.
