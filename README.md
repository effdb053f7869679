# Disks That Follow Services

Simulated controllers move services between hosts together with their network disks, while storage
is slow, messages go missing or arrive late, and nodes crash. The command prints every step, and
then says what each stuck service is waiting for.

    stet build
    tmp/main scenarios/move.txt
    tmp/main scenarios/swap.txt --seed 7
    tmp/main scenarios/uncertain.txt --until 45s

The last of those ends like this. Square brackets hold what only the simulator can know about a wait.

    At 45s, 2 services are waiting.
      db is running on h1, and is wanted on h2
        waits for 1 slot on h2, which has 0 free, and holds pages (detaching)
      search is not running, and is wanted stopped
        waits for storage to confirm detach(pages, h2) [still busy with attach(pages, h2)]
      h1 has 0 of 1 slot free, and holds data
      h2 has 0 of 1 slot free, and holds pages (detaching)

It exits with 0 if every service ends as it's wanted, 1 if one is waiting, and 2 for bad input. With
no file it reads standard input. The same scenario and seed always give the same run.

## Scenarios
scenarios/ has seven. List each thing before you name it. `#` begins a comment.

    zones east west
    host h1 in east slots 2
    host h2 in west slots 4
    disk data in east west     # the zones where it can attach
    disk log in east west
    service db uses data log

    run db anywhere            # an event with no time happens at 0s
    at 30s cut h1

| Event | What it does |
|-|-|
| `run SERVICE anywhere`, or `in ZONE`, or `on HOST` | Says where a service is wanted |
| `move SERVICE to HOST` | The same as `run SERVICE on HOST` |
| `stop SERVICE` | Stops it and detaches its disks. Every service begins stopped |
| `drain HOST`, `undrain HOST` | Moves services off a host, and keeps others away |
| `drain HOST within 2m` | The same, until that deadline. Then its services are taken off even with nowhere to go |
| `explain` | Prints the report at the end of that second |
| `crash NODE`, `restart NODE` | A NODE is a host, `scheduler`, `attacher`, `storage` or `power` |
| `cut NODE`, `heal NODE` | Cuts it off from the network, though it keeps working |
| `lag NODE 40s` | Adds to the trip of each message that's sent to it from now on |
| `lose 10%`, `repeat 10%`, `hold 10% up to 2m` | Loses, repeats or delays that share of messages |
| `network takes 1s to 3s` | A message's usual trip, which at first is 1s |
| `storage takes 5s to 40s` | The time for an attach or a detach, which at first is 3s to 8s |
| `slow DISK 1m` | Adds to that time for one disk |

**`stop` on a silent host turns that host off,** even if the service has no disks. That ends every
other service there, and the host stays off until the script restarts it.

## When room is short
A service that's down, and would otherwise have nowhere to go, takes room that a running service is only
waiting for, whichever began waiting first. The running one goes elsewhere, or waits for a suitable host. A
service on a silent host does the same, after those that are known to be down. If the running service's move
makes room for the other, both get a host. A service that has stopped for free slots keeps them, and a swap
or ring that has begun keeps its room.

## A deadline for a drain
    at 20s drain h1 within 2m

This is an ordinary drain until 140s, when the scheduler `reaches the deadline for draining h1`, or until
it restarts if it's down then. The services that are still there are taken off the host, and if it's silent
it's turned off, as for a `stop`. Their wishes don't change, so each waits like any service that's down,
and may come back after `undrain`. That cancels the deadline, and a later `drain` replaces it with its own
or with none. Without `--until`, a run goes on past the last deadline that stands.

**A deadline doesn't override a group, so the host may not be empty after it.** A member that its group
can't spare is held back, as in any drain, and the report says so. It's taken off once it can be spared,
or when you `stop` it.

## Groups of replicas
These lines have no time. A service can be in one group, which has to need fewer than all its members.

    group pg needs 2 of db1 db2 db3
    spread pg by host          # optional, or by zone

A member's move is *held back* unless the scheduler counts on as many others as the group needs. It
counts on one that it knows to be running on a host that's up, unless it's wanted stopped or that host
may still be turned off. `stop`, and leaving a silent or dead host, are never held back. Members of a
spread group never share a host, or a zone, even if they're pinned there.

scenarios/upgrade.txt is a rolling upgrade, which drains, reboots and undrains each host in turn:

    at 30s drain h1
    at 45s crash h1
    at 46s restart h1
    at 47s undrain h1
    at 48s drain h2

db1 is still moving when h2 is drained, so db2 stays until db1 is running again. The report begins:

    At 50s, 2 services are waiting.
      db1 is not running, and is wanted anywhere
        waits for h4 to confirm the start
      db2 is running on h2, and is wanted anywhere
        waits for pg to spare it: can't count on db1
      db3 is running on h3, as wanted
      pg has 2 of 3 running and needs 2: short for 0s in all

The group's line counts what's really running, and the seconds that have ended with too few since it
first had enough. It doesn't affect the exit code.

**A crash that the scheduler hasn't noticed can still leave a group short during a move.** It counts on
a member until its host is found silent, which takes about 30s, or is heard to have rebooted.

## Limits
- **A deadline can strand members that had somewhere to go.** If the first listed is taken off with nowhere
  to go, its group may then hold the others back beside an empty host.
- **A cancelled deadline can still get its host turned off.** A stop that it has ordered isn't taken back, and
  may time out on a silent host.
- **On a silent host, a deadline takes a whole group,** even if its members are really running.
- **A member that's still starting is never held back,** even if it's really running and the reply is on its way.
- **Losing another member in the middle of a swap can leave a service down for good.** After a `stop` or a crash,
  the group may not spare the swap's second member. That keeps no room, so another service may take it.
- **Groups make a large swap slow.** 10,000 services that trade two full zones take a second or two, and about
  20 seconds in groups of three.

## How it works
    host <--> scheduler <--> attacher <--> storage
                  ^
                  +--> power, which can turn a host off

The scheduler gives a service one numbered *placement* at a time, such as `db#2`. It goes through
attaching, starting, running, stopping and detaching, and holds its slots until the last detach is
confirmed. Every order names its placement, and is repeated until it's answered. Each node
keeps only the newest order, so a late one does nothing. If a silent host doesn't confirm a stop,
the scheduler asks to have it turned off, and waits for that before it forces a detach. If the host is
heard again, the scheduler takes the request back, and places nothing there until power has answered.

src/ has a module for each node, though the power service's switches are in cluster.stet. That file
joins the nodes and states the rules, and consistency.stet says why they hold. The rules for
placing a service and turning a host off are in scheduler.stet, with their terms in
scheduler_rules.stet. scheduler_pooling.stet lists the hosts that would do, planner.stet chooses among them,
and planner_yielding.stet takes room back for a service in need. departures.stet says when a running service
may stop for its move, and scheduler_reserving.stet keeps its slots for it. scheduler_draining.stet has a
drain's deadline. For groups, scheduler_spreading.stet keeps members apart, and scheduler_sparing.stet
holds them back, in the order that turns.stet gives. replay.tests reads a trace back, report_audit.tests a
report, and room_audit.tests checks who gets room. test/transcripts/ has scenarios with their whole output.

## What's proved
These hold for the nodes' real code, with any layout, any order of steps, crashes and operator's
wishes, and any loss, repetition or delay of messages.

Disks and slots:
- No disk is ever mounted on two hosts. No service ever runs on two hosts, even if it has no disks.
- While a host has a disk mounted, the disk is attached there, and no detach of it has begun.
- A service is placed for one boot of its host. Its disks are detached by force only once that boot has
  really ended, by a loss of power that leaves nothing mounted.
- No host has more disks attached, attaching or detaching than it has slots.
- A running service has all its disks attached to its host and mounted there.

Placing and moving:
- A service is placed only on a host that has slots for all its disks, in a zone that they all reach.
  An attach or a detach that isn't confirmed yet counts against those slots.
- A service is placed only where the operator wants it at that moment, and never on a host that's
  drained, or that the scheduler takes to be silent or off.
- The scheduler takes a service off its host only for one of these reasons:
  - The operator has stopped it, or the host has lost power.
  - The host is silent, and the service was still attaching.
  - The host is drained, silent or no longer wanted, and another where it's wanted has been chosen.
  - That host's deadline has been reached.
- A deadline is never reached early. Once it's cancelled or replaced it causes no new stop, even if it
  had been reached. A stop that was already ordered still goes ahead.

Groups:
- No move or drain, even past its deadline, stops a member that the scheduler takes to be running on a
  host that's up, unless it counts on as many others as the group needs.
- Two members of a spread group are never placed or running on one host, or in one zone if it's spread
  by zone. Short of a deadline, a member is stopped to move only when no other is in the way.

Turning a host off:
- A host is taken to be silent only after more than 30s without a heartbeat.
- The scheduler asks to turn a host off only while it's silent, and has left a stop unconfirmed for at
  least 15s.
- After a crash, or more than 15s with no message, the scheduler asks to turn no host off until 15s after
  the next message that it hears.
- A host loses power only by a crash or by such a request. A request does nothing once the host has
  rebooted, or its take-back has reached power.
- A request never ends a service that was placed there after the request was sent.

The report:
- It finds nothing to wait for only if a service is really as wanted. A wanted one is then running on a
  host that its wish allows, and that isn't drained. A stopped one isn't running, and has no disk
  mounted, attached, attaching or detaching.

### Where the proofs stop
- **Turning a host off ends every service on it, whatever their groups need.** Any unconfirmed stop on a
  silent host can lead to that, even one from a deadline that has since been cancelled. A request that
  arrives before its take-back still turns off a host that has been heard again.
- A group is protected only as far as the scheduler has heard. It may count on a member that has crashed,
  or stop one that's really running, if its host is silent or its start isn't confirmed yet.
- That the chosen host has room when a service leaves its old one, and that the room is kept for it, is
  only tested. Slots and zones are checked again when it's placed, so a service may stop and then stay down.
- The proofs say what never happens. A cluster that did nothing, a deadline that took nothing off, or a
  report that always found a wait, would meet them.
- They don't cover reading the scenario, which is what refuses a disk that two services share and works
  out a deadline's time. Nor do they cover the printed words or the exit code. Times are as the simulator
  counts them.
- They rest on how the world is modeled: messages aren't forged, the scheduler, storage and power
  keep their state through a crash, and a host keeps a count of its boots.

## What's only tested
Hundreds of random storms of moves and faults check the first three of these.
- That services do get where they're wanted once the faults end, if a suitable host has room.
- The trace. A test reads its lines, rebuilds the disks, the hosts and the scheduler's record from
  them, and compares those with the cluster after every tick. It also matches each printed order,
  refusal and confirmation with the real messages.
- The report. At each tick in which something happens, and at the end, every line has to be true: where
  each service is, each reason for a wait, each count of slots, and each fact in brackets.
- That a running service isn't stopped for a move only to wait for someone else's stuck detach, and
  that none waits beside room that nobody else could use. Hundreds of random crowded clusters check
  both. That services which could trade places in a ring do so is tested on random plans.
- That a service which has stopped for a move, alone or in a ring, isn't kept down by one that's started
  meanwhile, in random crowded clusters. That it keeps its slots from one that goes down, and when it
  gives them up, is tested by examples.
- That no healthy service gets room that would fit one which is down or on a silent host, and has nowhere to go,
  in each second of random shortages, storms, crowds and outages. Which running service gives way, and that
  none does needlessly, are tested by examples.
- That a service which has stopped for a swap doesn't lose its slots to a healthy one, in the same runs. That a
  ring keeps its turn and its room while other moves become possible, in random full clusters with no faults.
- That a request is taken back, and that the host takes services again once the faults end, in random
  outages. That a host which falls silent again is still turned off is tested by examples.
- That a member is held back only when it has to be, keeps no room meanwhile, and moves once it can, in
  random storms, crowds and trades of places with groups. That with no faults a move never leaves a group
  really short, in random crowds. Who goes first, which swaps and rings begin, and that a mover keeps its
  new host or zone are tested by examples.
- That a deadline is announced once and on time, that it then leaves only members that are held back, and
  that until then its drain is an ordinary one, in random storms, crowds, outages and trades of places.
  Which members go first, and that a service then waits like one that's down, are tested by examples.
- That the command prints that trace and those reports, and exits as the last report says.
- The choice of hosts, reading a scenario, the simulated network, when an order is repeated, and when
  a run ends.

Lookups and arithmetic are checked at run time. That they never panic is only tested.

Every simulated second is worked through, so a run's cost grows with its length. Failing over a zone
with 10,000 services and 2,000 hosts, in 19 simulated minutes, takes about 3 seconds. On a lossy
network, a service that can never be placed makes a run last the whole hour after its script.
Draining a zone with as many services, in spread groups of three, takes about 5 seconds. Draining half of a
full cluster of that size, a host at a time over 50 minutes, takes about 10. Scripts check that such a drain, and
a long outage in which thousands wait for slots, cost at most three times as much as making the changes at once.
