// The safety rules in the spec's words, checked against what's really mounted and attached. This
// reads nothing that a controller believes.
import ./cluster { Cluster }
import ./layout { DiskId, GroupId, ServiceId }

pub fn expect_safe(cluster: Cluster) {
  layout = cluster.scheduler.layout
  var written = List<DiskId>(), running = List<ServiceId>()
  for id, host in cluster.hosts {
    for service, workload in host.workloads {
      if workload.is_running {
        expect workload.mounted == layout.services[service].disks.size
        expect host.is_on and not running.has(service)
        running.push(service)
      }

      for index in 0..workload.mounted {
        disk = DiskId { service, index }
        volume = cluster.storage.volumes[disk]
        expect volume.attached_to.has(id) and volume.busy_until is none
        expect not written.has(disk)
        written.push(disk)
      }
    }

    var used = 0
    for disk, volume in cluster.storage.volumes {
      is_target = volume.order.placement.host == id
      if is_target and volume.order.action == :force_detach {
        expect host.boot > volume.order.placement.boot
      }

      if volume.attached_to.has(id) or (is_target and volume.busy_until is not none) {
        expect layout.services[disk.service].disks[disk.index].zones.has(layout.hosts[id].zone)
        expect volume.attached_to.size <= 1
        used += 1
      }
    }

    expect used <= layout.hosts[id].slots
  }

  expect_spread(cluster)
}

// No host or zone has the disks or the processes of two members of a group that's spread by it.
fn expect_spread(cluster: Cluster) {
  layout = cluster.scheduler.layout
  if layout.groups.is_empty() { return }

  var found = Map<(GroupId, Int), ServiceId>()
  for id, host in cluster.hosts {
    for service, listed in layout.services {
      group = listed.group else continue
      place = match layout.groups[group].spread else continue {
        :host => Int(id)
        :zone => Int(layout.hosts[id].zone)
      }

      has_a_disk = cluster.storage.volumes.any(
        (disk, volume) => disk.service == service and volume.attached_to.has(id)
      )
      if has_a_disk or host.is_running(service) {
        expect found.put((group, place), service) is none
      }
    }
  }
}
