// Writes the lines that list a service and its disks.

pub data Disk { name: Text, zones: Text }

// Disks that are named for their service, such as db-d0 and db-d1.
pub fn disks_of(service: Str, count: Size, zones: Str = "z0 z1") -> List<Disk> {
  List.filled_by(count, index => Disk { name: "{service}-d{index}", zones })
}

pub fn service_lines(service: Str, disks: [Disk]) -> Text {
  if disks.is_empty() { return "service {service}\n" }
  disks.map(disk => "disk {disk.name} in {disk.zones}\n").join("")
    + "service {service} uses {disks.map(disk => disk.name).join(" ")}\n"
}
