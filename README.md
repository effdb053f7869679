# Disks That Follow Services

This program simulates a cluster in which services move between hosts together with their network disks. Storage
can be slow, messages can go missing or arrive late, and any machine can crash, yet no disk may ever get two
writers. You write a scenario that lists the cluster and says what happens to it. The program prints every step
that the cluster takes, and then explains what each stuck service is waiting for.

## A first run
The scenario in scenarios/first.txt starts a database on one host, and moves it to another after 20 seconds. Each
host has one *slot*, so it can have one disk attached.

    zones east
    host h1 in east slots 1
    host h2 in east slots 1
    disk data in east
    service db uses data

    run db on h1
    at 20s move db to h2

Build the program, and give it that file:

    stet build
    tmp/main scenarios/first.txt

It prints a *trace* with a line for each step, and then a *report* of how things stand at the end:

        0s  OPERATOR   run db on h1
        0s  scheduler  places db#1 on h1, taking 1 slot
        1s  attacher   sends attach(data, h1)
        2s  storage    begins attach(data, h1)
        6s  storage    finishes attach(data, h1)
        7s  attacher   confirms attach(data, h1)
        8s  scheduler  tells h1 to run db#1: all its disks are attached
        9s  h1         mounts data
       10s  h1         starts db
       11s  scheduler  learns that db#1 is running on h1
       20s  OPERATOR   move db to h2
       20s  scheduler  tells h1 to stop db#1
       21s  h1         stops db
       22s  h1         unmounts data
       23s  scheduler  orders db#1 detached from h1, where none of its disks is mounted
       24s  attacher   sends detach(data, h1)
       25s  storage    begins detach(data, h1)
       32s  storage    finishes detach(data, h1)
       33s  attacher   confirms detach(data, h1)
       34s  scheduler  ends db#1, freeing 1 slot on h1
       34s  scheduler  places db#2 on h2, taking 1 slot
       35s  attacher   sends attach(data, h2)
       36s  storage    begins attach(data, h2)
       44s  storage    finishes attach(data, h2)
       45s  attacher   confirms attach(data, h2)
       46s  scheduler  tells h2 to run db#2: all its disks are attached
       47s  h2         mounts data
       48s  h2         starts db
       49s  scheduler  learns that db#2 is running on h2

    At 352s, no service is waiting.
      db is running on h2, as wanted
      h1 has 1 of 1 slot free
      h2 has 0 of 1 slot free, and holds data

The program exits with 0 if every service ends as it's wanted, with 1 if one is still waiting, and with 2 for bad
input. If you name no file, it reads standard input. A run ends once the cluster has been quiet for about five
minutes, or at the time that you give with `--until`. `--seed 7` chooses other random delays and losses, and the
same scenario and seed always give the same run.

When a service is stuck, the report says why. `tmp/main scenarios/uncertain.txt --until 45s` ends like this, with
square brackets around what only the simulator can know:

    At 45s, 2 services are waiting.
      db is running on h1, and is wanted on h2
        waits for 1 slot on h2, which has 0 free, and holds pages (detaching)
      search is not running, and is wanted stopped
        waits for storage to confirm detach(pages, h2) [still busy with attach(pages, h2)]
      h1 has 0 of 1 slot free, and holds data
      h2 has 0 of 1 slot free, and holds pages (detaching)

## How it works
    host <--> scheduler <--> attacher <--> storage
                  ^
                  +--> power, which can turn a host off

Each of these is a *node*, and knows only what its messages tell it. The *scheduler* decides where services run, and
the *attacher* has the storage service attach and detach their disks.

The scheduler gives a service one numbered *placement* at a time, such as `db#2`. A placement goes through attaching,
starting, running, stopping and detaching, and holds its slots until the last detach is confirmed. Every order names
its placement, and is repeated until it's answered. Each node keeps only the newest order, so a late one does nothing.

A host is *silent* once the scheduler has had no heartbeat from it for 30 seconds. It may be dead, or it may be cut
off and still writing. So if a silent host doesn't confirm a stop, the scheduler asks to have it turned off, and waits
for that before it forces a detach. If the host is heard again, the scheduler takes the request back, and places
nothing there until power has answered.

## Writing a scenario
A scenario lists the zones, hosts, disks and services, and then gives the events. List each thing before you name it.
Two services may not share a disk, and `#` begins a comment. The folder scenarios/ has eight examples.

    zones east west
    host h1 in east slots 2
    host h2 in west slots 4
    disk data in east west     # the zones where it can attach
    disk log in east west
    service db uses data log

    run db anywhere            # an event with no time happens at 0s
    at 30s cut h1

| Event | What it does |
|-|-|
| `run SERVICE anywhere`, or `in ZONE`, or `on HOST` | Says where a service is wanted. `on HOST` *pins* it, so it waits for that host if it fails |
| `move SERVICE to HOST` | The same as `run SERVICE on HOST` |
| `stop SERVICE` | Stops it and detaches its disks. Every service begins stopped |
| `drain HOST`, `undrain HOST` | Moves services off a host, and keeps others away |
| `drain HOST within 2m` | The same, until that deadline. Then its services are taken off even with nowhere to go |
| `explain` | Prints the report at the end of that second |
| `crash NODE`, `restart NODE` | A NODE is a host, `scheduler`, `attacher`, `storage` or `power` |
| `cut NODE`, `heal NODE` | Cuts it off from the network, though it keeps working |
| `lag NODE 40s` | Adds to the trip of each message that's sent to it from now on |
| `lose 10%`, `repeat 10%`, `hold 10% up to 2m` | Loses, repeats or delays that share of messages |
| `network takes 1s to 3s` | A message's usual trip, which at first is 1s |
| `storage takes 5s to 40s` | The time for an attach or a detach, which at first is 3s to 8s |
| `slow DISK 1m` | Adds to that time for one disk |

**`stop` on a silent host turns that host off,** even if the service has no disks. That ends every
other service there, and the host stays off until the script restarts it.

### Swaps and rings
A running service normally stops for a move only when its new host has free slots for it. Services on full hosts can
still *swap*, or move round in a *ring* in which each takes the place of the next. Some of them then stop first, to
make room for the others.

### Groups of replicas
A *group* says how many of its members have to be kept running. These lines have no time. A service can be in one
group, which has to need fewer than all its members.

    group pg needs 2 of db1 db2 db3
    spread pg by host          # optional, or by zone

A member is *serving* if the scheduler has learned that it's running, hasn't told it to stop, and takes its host to be
up and not to have rebooted. The scheduler *counts on* a serving member unless it's wanted stopped or its host may
still be turned off. A serving member's move is *held back* unless the scheduler counts on as many others as the group
needs. Neither a `stop` nor a move off a silent or dead host is ever held back. Members of a spread group never share
a host, or a zone, even if they're pinned there.

The scenario in scenarios/upgrade.txt is a rolling upgrade, which drains, reboots and undrains each host in turn:

    at 30s drain h1
    at 45s crash h1
    at 46s restart h1
    at 47s undrain h1
    at 48s drain h2

db1 is still moving when h2 is drained, so db2 stays until db1 is running again. The report begins:

    At 50s, 2 services are waiting.
      db1 is not running, and is wanted anywhere
        waits for h4 to confirm the start
      db2 is running on h2, and is wanted anywhere
        waits for pg to spare it: can't count on db1
      db3 is running on h3, as wanted
      pg has 2 of 3 running and needs 2: short for 0s in all

The group's line counts what's really running, and the seconds that have ended with too few since it
first had enough. It doesn't affect the exit code.

**A crash that the scheduler hasn't noticed can still leave a group short during a move.** It counts on
a member until its host is found silent, which takes about 30s, or is heard to have rebooted.

### When room is short
A service that's down, and would otherwise have nowhere to go, takes room that a running service is only waiting for,
whichever began waiting first. The running one goes elsewhere, or waits for a suitable host. A service on a silent
host does the same, after those that are known to be down. If the running service's move makes room for the other,
both get a host. A service that has stopped for free slots keeps them, and a swap or ring that has begun keeps its room.

### A deadline for a drain
    at 20s drain h1 within 2m

This is an ordinary drain until 140s, when the scheduler `reaches the deadline for draining h1`, or until
it restarts if it's down then. The services that are still there are taken off the host, and if it's silent
it's turned off, as for a `stop`. Their wishes don't change, so each waits like any service that's down,
and may come back after `undrain`. That cancels the deadline, and a later `drain` replaces it with its own
or with none. Without `--until`, a run goes on past the last deadline that stands.

**A deadline doesn't override a group, so the host may not be empty after it.** A member that its group
can't spare is held back, as in any drain, and the report says so. It's taken off once it can be spared,
or when you `stop` it.

## Limits
- **A deadline can strand members that had somewhere to go.** If the first listed is taken off with nowhere
  to go, its group may then hold the others back beside an empty host.
- **A cancelled deadline can still get its host turned off.** A stop that it has ordered isn't taken back, and
  may time out on a silent host.
- **On a silent host, a deadline takes a whole group,** even if its members are really running.
- **A member that's still starting is never held back,** even if it's really running and the reply is on its way.
- **Losing another member in the middle of a swap can leave a service down for good.** After a `stop` or a crash,
  the group may not spare the swap's second member. That keeps no room, so another service may take it.
- **A swap that's called off can leave all its services waiting.** If one has stopped and you send the other elsewhere,
  that one joins no new swap that would give its slots to a running service. They may all wait until you move or stop
  the service that's down.
- **A running service gives way even if its move would have made room for a third one that's down.** It does so even
  for a service on a silent host. The third gets the room itself if it fits there, and may otherwise be left with no host.
- **Groups make a large swap slow.** 10,000 services that trade two full zones take a second or two, and about
  20 seconds in groups of three.

Every simulated second is worked through, so a run's cost grows with its length. With 10,000 services and 2,000 hosts,
failing over a zone in 19 simulated minutes takes about 3 seconds, and draining a zone in spread groups of three takes
about 5. Draining half of a full cluster of that size, a host at a time over 50 minutes, takes about 10. On a lossy
network, a service that can never be placed makes a run last the whole hour after its script.

## What's proved
`stet prove` proves these rules of the nodes' real code. They hold for any cluster, whatever the operator asks for, in
any order of steps and crashes, and however messages are lost, repeated or delayed.

Disks and slots:
- No disk is ever mounted on two hosts. No service ever runs on two hosts, even if it has no disks.
- While a host has a disk mounted, the disk is attached there, and no detach of it has begun.
- A service is placed for one boot of its host. Its disks are detached by force only once that boot has
  really ended, by a loss of power that leaves nothing mounted.
- No host has more disks attached, attaching or detaching than it has slots.
- A running service has all its disks attached to its host and mounted there.

Placing and moving:
- A service is placed only on a host that has slots for all its disks, in a zone that they all reach.
  An attach or a detach that isn't confirmed yet counts against those slots.
- A service is placed only where the operator wants it at that moment, and never on a host that's
  drained, or that the scheduler takes to be silent or off.
- The scheduler takes a service off its host only for one of these reasons:
  - The operator has stopped it, or the host has lost power.
  - The host is silent, and the service was still attaching.
  - The host is drained, silent or no longer wanted, and another where it's wanted has been chosen.
  - That host's deadline has been reached.
- A deadline is never reached early. Once it's cancelled or replaced it causes no new stop, even if it
  had been reached. A stop that was already ordered still goes ahead.

Groups:
- No move or drain, even past its deadline, stops a member that the scheduler takes to be running on a
  host that's up, unless it counts on as many others as the group needs.
- Two members of a spread group are never placed or running on one host, or in one zone if it's spread
  by zone. Short of a deadline, a member is stopped to move only when no other is in the way.

Turning a host off:
- A host is taken to be silent only after more than 30s without a heartbeat.
- The scheduler asks to turn a host off only while it's silent, and has left a stop unconfirmed for at
  least 15s.
- After a crash, or more than 15s with no message, the scheduler asks to turn no host off until 15s after
  the next message that it hears.
- A host loses power only by a crash or by such a request. A request does nothing once the host has
  rebooted, or its take-back has reached power.
- A request never ends a service that was placed there after the request was sent.

The report:
- It finds nothing to wait for only if a service is really as wanted. A wanted one is then running on a
  host that its wish allows, and that isn't drained. A stopped one isn't running, and has no disk
  mounted, attached, attaching or detaching.

### Where the proofs stop
- **Turning a host off ends every service on it, whatever their groups need.** Any unconfirmed stop on a
  silent host can lead to that, even one from a deadline that has since been cancelled. A request that
  arrives before its take-back still turns off a host that has been heard again.
- A group is protected only as far as the scheduler has heard. It may count on a member that has crashed,
  or stop one that's really running, if its host is silent or its start isn't confirmed yet.
- That the chosen host has room when a service leaves its old one, and that the room is kept for it, is
  only tested. Slots and zones are checked again when it's placed, so a service may stop and then stay down.
- The proofs say what never happens. A cluster that did nothing, a deadline that took nothing off, or a
  report that always found a wait, would meet them.
- They don't cover reading the scenario, which is what refuses a disk that two services share and works
  out a deadline's time. Nor do they cover the printed words or the exit code. Times are as the simulator
  counts them.
- They rest on how the world is modeled: messages aren't forged, the scheduler, storage and power
  keep their state through a crash, and a host keeps a count of its boots.

## What's only tested
`stet test --scripts` runs the tests. Some are examples that were written by hand. Others run hundreds or thousands of
random scenarios, which are of five kinds:
- A *storm* is five minutes of moves and faults of every kind, after which everything is repaired.
- A *crowd* has nearly full hosts, on which services are told to move while some detaches take half an hour.
- An *outage* cuts hosts off again and again, while the power service is slow or away.
- A *shortage* has more services than room.
- A *trade* tells services on full hosts to change places.

Groups and deadlines are added to these at random. The tests check the following:
- Once a storm's faults end, services get to where they're wanted, if a suitable host has room.
- The trace is true. In every kind of scenario, a test rebuilds the disks, the hosts and the scheduler's record from the
  trace's lines, and compares them with the cluster after every second. It also matches each printed order, refusal and
  confirmation with the real messages.
- The report is true in those runs, at the end and in each second in which something happens. That covers where each
  service is, each reason for a wait, each count of slots, and each fact in brackets.
- In crowds, a running service isn't stopped for a move only to wait for someone else's stuck detach, and none waits
  beside room that nobody else could use. Random plans check that services which could move round in a ring do so.
- In crowds, a service that has stopped for a move, alone or in a ring, isn't kept down by one that's started meanwhile.
  Only examples check that it keeps its slots from one that goes down, and when it gives them up.
- In each second of shortages, storms, crowds and outages, no healthy service gets room that would fit one which is down
  or on a silent host, and has nowhere to go. Only examples check which one gives way, and that none does needlessly.
- In the same runs, a service that has stopped for a swap doesn't lose its slots to a healthy one. In trades with no
  faults, a ring keeps its turn and its room while other moves become possible.
- In outages, a request to turn a host off is taken back, and the host takes services again once the faults end. Only
  examples check that a host which falls silent again is still turned off.
- In storms, crowds and trades, a member is held back only when it has to be, keeps no room meanwhile, and moves once it
  can. In crowds, which have no faults, a move never leaves a group really short. Only examples check who goes first,
  which swaps and rings begin, and that a member which has stopped keeps its new host or zone.
- In storms, crowds, outages and trades, a deadline is announced once and on time, and then leaves only members that
  are held back. Until then its drain is an ordinary one. Only examples check which members go first, and that a
  service then waits like one that's down.
- The command prints that trace and those reports, and exits as the last report says.
- A long drain, and a long outage of storage in which thousands wait for slots, each cost at most three times as much as
  making the same changes at once.

The choice of hosts, the reading of a scenario, the simulated network, the repeating of orders and the end of a run are
also only tested. Lookups and arithmetic are checked at run time, and only tests show that they never panic.

## The files
Each node has a module in src/. These are the places to start reading:

| Files in src/ | What they do |
|-|-|
| main.stet, scenario.stet | Read the command line and the scenario. |
| simulation.stet, network.stet | Drive the cluster a second at a time, and carry its messages. |
| cluster.stet, consistency.stet | Join the nodes, state the safety rules, and say why they hold. The power service's switches are here too. |
| scheduler.stet, scheduler_rules.stet | Lead a placement through its phases, and state the rules for placing a service and turning a host off. |
| scheduler_planning.stet | Plans again when something changes. Its first comment gives the order of the steps. |
| The other scheduler_\*.stet | Each has one job, such as goals, drafts, reservations, deadlines, groups or waits, which its first comment gives. |
| standing.stet | Says how badly a service needs a host, and what it keeps meanwhile. |
| planner.stet, planner_yielding.stet | Choose hosts, and take room back for a service in need. |
| departures.stet, turns.stet | Decide when a running service may stop, and which members of a group go first. |
| narration.stet, report.stet | Write the trace and the report. |

A .tests file that's named for a module tests that module. The other tests and their helpers are these:

| Files | What they do |
|-|-|
| src/faults.tests, power_offs.tests, moves.tests, swaps.tests, priorities.tests, groups.tests, deadlines.tests | Each tests one topic, by examples and by random scenarios. |
| src/makers/ | Makes the random scenarios. It has no tests, and src/makers.tests pins what each seed gives. |
| src/runs.tests | Sets up a run and advances it. |
| src/\*replay.tests, src/\*audit.tests | Read a trace back, and check a run or a report, apart from the code that they check. |
| test/transcripts/ | Holds scenarios with their whole output, which src/main.tests lists. |
| test/answers_\*.sh, test/cost_\*.sh | Run large scenarios through the built program, and check what it prints or what it costs. |
| test/run.sh | Tries the built program's files and exit codes. |
