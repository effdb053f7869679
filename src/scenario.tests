import ./samples { db, db_log, h1 }

const listing = """
  zones east west
  host h1 in west slots 2  # a comment
  disk data in east west
  disk log in west
  service db uses data log

  """

test "it reads a layout" {
  layout = parse(listing).layout
  (east, west) = (ZoneId(0), ZoneId(1))
  expect layout.zones.values() == ["east", "west"]
  expect layout.hosts.values() == [HostSpec { name: "h1", zone: west, slots: 2 }]
  expect layout.services[db].disks
    == [DiskSpec { name: "data", zones: [east, west] }, DiskSpec { name: "log", zones: [west] }]
}

test "cues are sorted by time, and ties stay as they were written" {
  script = parse("{listing}at 1m30s heal h1\r\nat 90s  cut h1\nstop db").script
  expect script.map(cue => "{cue.at} {cue.wording}") == ["0s stop db", "90s heal h1", "90s cut h1"]
}

fn event_of(line: Str) -> Event { parse(listing + line).script[0].event }

test event_of {
  "run db anywhere"           => :instruct(:want(db, :anywhere))
  "run db in west"            => :instruct(:want(db, :in_zone(ZoneId(1))))
  "move db to h1"             => :instruct(:want(db, :on_host(h1)))
  "run db on h1"              => :instruct(:want(db, :on_host(h1)))
  "stop db"                   => :instruct(:want(db, :stopped))
  "drain h1"                  => :instruct(:drain(h1, none))
  "drain h1 within 0s"        => :instruct(:drain(h1, 0s))
  "at 20s drain h1 within 2m" => :instruct(:drain(h1, 140s))
  "undrain h1"                => :instruct(:undrain(h1))
  "crash attacher"            => :crash(:attacher)
  "lag h1 40s"                => :network(:lag(:host(h1), 40s))
  "lose 10%"                  => :network(:lose(10))
  "network takes 1s to 3s"    => :network(:delay(Span { shortest: 1s, longest: 3s }))
  "repeat 100%"               => :network(:repeat(100))
  "hold 5% up to 2m"          => :network(:hold(5, 2m))
  "storage takes 0s to 9s"    => :storage_takes(Span { shortest: 0s, longest: 9s })
  "slow log 1h"               => :slow(db_log, 1h)
}

fn mistake_in(line: Str) -> Text {
  _ = parse(listing + line) catch mistake {
    expect mistake.line_number == 6
    return mistake.reason
  }

  "none"
}

test mistake_in {
  "service copy uses log"                      => "log is already used by db"
  "service web uses logs"                      => "logs isn't a disk that's listed above"
  "host storage in east slots 1"               => "the name storage is taken"
  "host WORLD in east slots 1"                 => "the name WORLD is taken"
  "host world in east slots 1"                 => "none"
  "service network"                            => "none"
  "host h2 in north slots 1"                   => "north isn't a zone that's listed above"
  "host h2 in east slots -1"                   => "-1 isn't a number of slots"
  "host h2 in east slots 99999999999999999999" => "99999999999999999999 isn't a number of slots"
  "zones a,b"                                  => "a name can have only ASCII letters, digits, '-', '_' and '.'"
  "at 5s host h2 in east slots 1"              => "expected host NAME in ZONE slots COUNT, with no time"
  "at -5s stop db"                             => "-5s isn't a time in whole seconds, such as 90s or 2m"
  "at 1.5s stop db"                            => "1.5s isn't a time in whole seconds, such as 90s or 2m"
  "at 5s"                                      => "expected at TIME, and then one event"
  "move db to storage"                         => "storage isn't a host that's listed above"
  "drain h1 within soon"                       => "soon isn't a time in whole seconds, such as 90s or 2m"
  "at 9s drain h1 within -5s"                  => "-5s isn't a time in whole seconds, such as 90s or 2m"
  "drain h1 within"                            => "expected drain HOST within TIME"
  "drain h1 h1"                                => "expected one host"
  "undrain h1 within 5s"                       => "expected one host"
  "lose 101%"                                  => "101% isn't a share from 0% to 100%"
  "network takes 5s to 1s"                     => "5s is longer than 1s"
  "reboot h1"                                  => "reboot isn't a known kind of line"
}

const replicas = """
  service a
  service b
  service c
  service d
  group pg needs 1 of b a
  spread pg by zone

  """

test "it reads groups" {
  layout = parse("{replicas}group solo needs 0 of d").layout
  expect layout.groups.values()
    == [GroupSpec { name: "pg", needs: 1, spread: :zone }, GroupSpec { name: "solo", needs: 0 }]
  expect layout.services.map((_, service) => service.group)
    == [GroupId(0), GroupId(0), none, GroupId(1)]
}

fn mistake_about_groups(line: Str) -> Text {
  _ = parse(replicas + line) catch mistake {
    expect mistake.line_number == 7
    return mistake.reason
  }

  "none"
}

test mistake_about_groups {
  "group q needs 1 of c d"       => "none"
  "group pg needs 1 of c d"      => "the name pg is taken"
  "group c needs 1 of c d"       => "the name c is taken"
  "service pg"                   => "the name pg is taken"
  "group q needs 1 of c e"       => "e isn't a service that's listed above"
  "group q needs 1 of c pg"      => "pg isn't a service that's listed above"
  "group q needs 1 of c c"       => "c is already in q"
  "group q needs 1 of c a"       => "a is already in pg"
  "group q needs 2 of c d"       => "q has to need fewer than its 2 members"
  "group q needs -1 of c d"      => "-1 isn't a number of members"
  "group q needs 0 of"           => "expected group NAME needs COUNT of SERVICE..., with no time"
  "at 0s group q needs 1 of c d" => "expected group NAME needs COUNT of SERVICE..., with no time"
  "spread pg by zone"            => "pg is already spread"
  "spread pg by host"            => "pg is already spread"
  "spread a by host"             => "a isn't a group that's listed above"
  "spread pg by rack"            => "expected spread GROUP by host, or by zone, with no time"
  "at 5s spread pg by host"      => "expected spread GROUP by host, or by zone, with no time"
  "stop pg"                      => "pg isn't a service that's listed above"
}

test "a damaged file is read or refused, with no panic" (position: u16, byte: u8) {
  var bytes = copy "{listing}at 9s hold 5% up to 2m\nslow log 1s\nrun db on h1".bytes
  bytes[Int(position) % bytes.size] = byte
  _ = parse(bytes.utf8_lossy()) catch mistake { expect mistake.line_number >= 1 }
}
