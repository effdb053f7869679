# Notes

## Open questions
- What confirms that a host is "unable to write"? Here, either the power service says that it has
  turned the host off, or the host itself reports that it has rebooted since. Silence never does.
- Does the storage service put a disk's commands in order? Here each command has a number, and the
  service refuses one that's older than the last it took. Without that, no controller could ever
  rule out a late attach. It checks nothing else: not slots, not zones, and not a second host.
- May two services share a disk? Here they may not, and a scenario that tries is refused.

## Rules that must always hold
1. No disk ever has two hosts that can write to it.
2. A disk is never pulled from under a host that's using it. It's detached by force only after its
   old host is confirmed unable to write.
3. No host is given more disks than it has slots, counting those whose attachment is uncertain.
4. A service is placed only on a host where all its disks can attach.
5. A service starts only when all its disks are attached to its host and mounted there.
6. Once the faults end, each service gets to where the operator wants it, or the report says what
   it's waiting for.
