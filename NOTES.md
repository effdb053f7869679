# Notes

## Rules that must always hold
1. No disk ever has two hosts that can write to it. No service ever runs on two hosts, even if it
   has no disks.
2. A disk is never pulled from under a host that's using it. It's detached by force only after its
   old host is confirmed unable to write: the power service says that it's off, or the host itself
   reports that it has rebooted since. Silence never confirms it.
3. No host is given more disks than it has slots, counting those whose attachment is uncertain.
4. A service is placed only on a host where all its disks can attach, and where the operator wants
   it at that moment. It's never placed on a host that's drained, silent or off, or that may still be
   turned off.
5. A service starts only when all its disks are attached to its host and mounted there.
6. The scheduler asks to turn a host off only when a stop times out while that host is silent.
7. Once the faults end, each service gets to where the operator wants it, or the report says what
   it's waiting for.
8. The trace and the report are true. A stopped service is "as wanted" only once it holds no disk.
9. A request to turn a host off never ends a service that was placed there after the request was made,
   however messages are lost, repeated or delayed.
10. Once the faults end, a host that's on and heard can be placed on again without a reboot.
11. No move or drain stops a serving member of a group unless the scheduler counts on as many others as
    the group needs, however messages are lost, repeated or delayed.
12. Two members of a spread group never have placements on one host, or, if it's spread by zone, in one
    zone.
13. A deadline takes no service off its host early, or after it has been cancelled or replaced, and none
    off any other host.
14. Except to finish a ring, no healthy service is stopped to take room that would fit one which is down,
    or on a silent host, and has nowhere to go.
15. A service that has stopped for a swap never loses its slots to one that's still running.

## Other rules
README.md explains the terms, and gives the rules that aren't here.

### Placing and moving
- Placing is greedy, so it may miss a tight arrangement, such as a trade of several services for one.
  Services that are down go first, and each gets the host that it fits most tightly, preferring one whose
  slots are free already. A service that's where it's wanted is never moved to make room for another.
- A service that's wanted stays where it is, even on a drained or silent host, until it has somewhere to go
  or the drain's deadline is reached. If it's running on a host that's up, it also waits until slots there
  are free, and aren't promised to a service that's down. So a chain of moves over full hosts goes one at a
  time, and about 290 fit in the hour after a script.
- A service that has stopped for a move keeps the free slots that it stopped for. A member of a spread group
  also keeps its new host or zone from the others, even if it has no disks. It gives these up if it's no
  longer wanted there, or the host can no longer be placed on. A service that's stopped for a silent host or
  a deadline keeps nothing, even if slots were free for it.
- A service counts as down from the second that its host is known to have rebooted or to be off, that it's
  taken off at a deadline, or that the host to which it was attaching falls silent.
- A service takes room under rule 14 in that same second. The rule is about slots or a zone that are free,
  being cleared, or left by a move that has been chosen, and not about room that would come only from a swap.
  No other moves are sought to make room. If services in need could only take room from each other in a
  circle, a healthy one may have a slot that would otherwise stay unused.

### Swaps and rings
A ring begins once its hosts need no other detach to have room for all who wait for them, and each group can
spare all its members in it at once. Otherwise those members are held back, and can't count on each other. No
ring in which each service fits in place of the next is left waiting, unless groups are in the way: rings that
share a host go one at a time if they have to, and one that could be spared may be missed among those that can't.

Once it has begun, a ring keeps its room and its turn, even for members that are still running. A service that's
started, goes down or has to move later gets only the room that's left over on its hosts. Its members go before
their groups' other moves, which can't count on them. But a running member that its group can no longer spare is
held back and keeps no room. Once it can be spared again, it takes room that healthy services are only waiting for.

Even if the ring is held up or can't be finished, a service that has stopped for it stays entitled to its slots,
and the running members join no other ring that would leave it without a host. That lasts until it's placed, or
can no longer go to the host that it stopped for.

### Groups
- Of the members that could stop in one second, the first listed go. After four that can't stop, they're
  tried several at a time. Where two that are tried together want the same room, one that's past a deadline
  gets it, or else the one that's harder to place. Members are listed in the order of the `service` lines,
  both for this and for the names in a reason.
- A member that's held back keeps nothing but the place where it runs. It has no other reason in the report,
  even if its host has crashed unnoticed. While the scheduler is down it waits for that, like any service.
- Past a deadline, a serving member takes its turn like any other that has to move, but needs nowhere to go.
  While it's down, its group has one fewer to spare.
- A member of a spread group isn't placed, or stopped to move, where another has a placement that hasn't ended.

### Deadlines
- A deadline can be cancelled or replaced even in its own second, or after it has passed.
- Deadlines that are reached in one second are printed in the order of the `host` lines, after what the
  scheduler learns from its messages.

### Silence and power
- Hosts send a heartbeat every 5s. Time in which the scheduler hears from nobody doesn't count toward a host's
  silence, after its first 5s. Attaching to a host that falls silent is abandoned.
- An order times out after 15s, and is then repeated every 30s for as long as it takes. A stop that times out
  on a silent host is only sent again while the scheduler may not yet ask to turn that host off.
- A heartbeat from a boot that the scheduler has asked to turn off makes it take the request back. The
  take-back is repeated like an order, even if the host falls silent again, until it's confirmed, the boot is
  known to be over, or a new request is made. Until then the host keeps its services, but nothing is placed on
  it or stopped to move there.
- Power refuses a request that has been taken back, and carries out one that arrives first. No take-back or
  confirmation counts against a later request. To a take-back for a boot that's over, power says that the host
  is off.

### The simulated world
- Each command for a disk has a number, and storage refuses one that's older than the last it took. It checks
  nothing else: not slots, not zones, and not a second host.
- A crashed attacher forgets everything. A crashed scheduler, storage service or power service keeps what it
  knows, and misses its messages. The operator's wishes are recorded while the scheduler is down.
- `restart` does nothing to a node that's up. To reboot a host, crash it first.
- A host can't be named `network`, `WORLD` or `OPERATOR`. A zone, a disk or a service can.

### The trace, the report and the end of a run
- The trace leaves out heartbeats, messages that are lost because a node is down or cut off, and the arrival
  of a message that its node has no use for, unless it's a late order. If the scheduler gives a service two
  orders in one second, both are printed, and only the second is sent.
- What the scheduler "learns", and a reason outside square brackets, is what it last heard. So a host that has
  restarted is still "off" until its heartbeat gets through.
- Without `--until`, a run ends when the script is done, storage is idle, and nothing has changed for 5 minutes
  plus three of the slowest trips so far. While the network loses from 1% to 99% of messages, no service may be
  waiting either. At the latest, it ends an hour after the script. A deadline that hasn't been cancelled or
  replaced counts as an event of the script, even if the scheduler is down.
