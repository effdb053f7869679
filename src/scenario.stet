// Reads the operator's file: a layout, and a script of what happens when. README.md has the format.
import time
import ./layout {
  DiskId, DiskSpec, GroupId, GroupSpec, HostId, HostSpec, Layout, ServiceId, ServiceSpec, Spread,
  Wish, ZoneId,
}
import ./network { Percent, Span }
import ./protocol { Node }
import ./scheduler { Instruction }

pub type Event =
  | instruct(Instruction)
  | network(network.Change)
  | crash(Node)
  | restart(Node)
  | storage_takes(Span)
  | slow(DiskId, Duration)  // extra time for each of this disk's commands
  | explain

pub data Cue { at: Duration, event: Event, wording: Text }

// The script is in order of time. Cues for the same time are in the order that they were written.
pub data Scenario { layout: Layout, script: List<Cue> }

pub data Mistake { line_number: Int, reason: Text }

type Problem { reason: Text }

pub fn parse(text: Str) -> Scenario {
  var reader = Reader()
  for index, line in text.trim_prefix("\u{feff}").lines() {
    (content, _) = line.cut('#')
    reader.read_line(content.words().list()) catch problem {
      fail Mistake { line_number: index + 1, reason: problem.reason }
    }
  }

  Scenario { layout: reader.layout, script: reader.script.sorted_by(cue => cue.at) }
}

// What a name stands for. A disk is spare until a service uses it.
type Meaning =
  | zone(ZoneId)
  | node(Node)
  | service(ServiceId)
  | spare_disk(DiskSpec)
  | disk(DiskId)
  | group(GroupId)

type Reader {
  names: Map<Text, Meaning> = Map(),
  layout: Layout = Layout {},
  script: List<Cue> = [],
}

fn Reader.new() -> Reader {
  var reader = Reader {}
  reader.names["scheduler"] = :node(:scheduler)
  reader.names["attacher"] = :node(:attacher)
  reader.names["storage"] = :node(:storage)
  reader.names["power"] = :node(:power)
  reader
}

fn Reader.read_line(edit self, words: [Str]) {
  match words {
    [] => {}
    ["zones", _, ..] => for name in words[1..] { @add_zone(name) }
    ["host", name, "in", zone, "slots", slots] => @add_host(name, zone, slots)
    ["disk", name, "in", _, ..] =>
      @define(name, :spare_disk(DiskSpec { name, zones: words[3..].map(zone => @zone(zone)) }))
    ["service", name] => @add_service(name, [])
    ["service", name, "uses", _, ..] => @add_service(name, words[3..])
    ["group", name, "needs", count, "of", _, ..] => @add_group(name, count, words[5..])
    ["spread", name, "by", kind] if Spread.from_name(kind) is some(spread) => @spread(name, spread)
    ["at", moment, _, ..] => @add_cue(duration(moment), words[2..])
    else => @add_cue(0s, words)
  }
}

fn Reader.define(edit self, name: Str, take meaning: Meaning) {
  if not name.bytes.all(byte => byte.is_letter() or byte.is_digit() or byte is '-' | '_' | '.') {
    refuse("a name can have only ASCII letters, digits, '-', '_' and '.'")
  }

  if @names.has(name) { refuse_taken(name) }
  @names[name] = meaning
}

fn Reader.add_zone(edit self, name: Str) {
  id = ZoneId(@layout.zones.size)
  @define(name, :zone(id))
  @layout.zones[id] = name
}

fn Reader.add_host(edit self, name: Str, zone: Str, count: Str) {
  slots = parse_size(count) else refuse("{count} isn't a number of slots")

  // These aren't nodes, but they have lines in the trace as a host does.
  if name is "network" | "WORLD" | "OPERATOR" { refuse_taken(name) }

  id = HostId(@layout.hosts.size)
  @define(name, :node(:host(id)))
  @layout.hosts[id] = HostSpec { name, zone: @zone(zone), slots }
}

fn Reader.add_service(edit self, name: Str, disk_names: [Str]) {
  id = ServiceId(@layout.services.size)
  @define(name, :service(id))
  @layout.services[id] = ServiceSpec { name, disks: [] }
  for index, disk_name in disk_names {
    match @names.get(disk_name) {
      some(:spare_disk(disk)) => @layout.services[id].disks.push(disk)
      some(:disk(used)) =>
        refuse("{disk_name} is already used by {@layout.services[used.service].name}")
      else => refuse_name(disk_name, "disk")
    }

    @names[disk_name] = :disk(DiskId { service: id, index })
  }
}

fn Reader.add_group(edit self, name: Str, count: Str, members: [Str]) {
  needs = parse_size(count) else refuse("{count} isn't a number of members")
  id = GroupId(@layout.groups.size)
  @define(name, :group(id))
  @layout.groups[id] = GroupSpec { name, needs }
  for member in members {
    service = @service(member)
    if @layout.services[service].group is some(earlier) {
      refuse("{member} is already in {@layout.groups[earlier].name}")
    }

    @layout.services[service].group = id
  }

  if needs >= members.size {
    refuse("{name} has to need fewer than its {members.size.with_noun("member", "members")}")
  }
}

fn Reader.spread(edit self, name: Str, spread: Spread) {
  some(:group(id)) = @names.get(name) else refuse_name(name, "group")
  if @layout.groups[id].spread is not none { refuse("{name} is already spread") }
  @layout.groups[id].spread = spread
}

fn Reader.add_cue(edit self, at: Duration, words: [Str]) {
  @script.push(Cue { at, event: @event(at, words), wording: words.join(" ") })
}

fn Reader.event(self, at: Duration, words: [Str]) -> Event {
  match words {
    ["run", service, "anywhere"] => @want(service, :anywhere)
    ["run", service, "in", zone] => @want(service, :in_zone(@zone(zone)))
    ["run", service, "on", host] | ["move", service, "to", host] =>
      @want(service, :on_host(@host(host)))
    ["stop", service] => @want(service, :stopped)
    ["drain", host] => :instruct(:drain(@host(host), none))
    ["drain", host, "within", length] => :instruct(:drain(@host(host), at + duration(length)))
    ["drain", _, "within", ..] => refuse("expected drain HOST within TIME")
    ["undrain", host] => :instruct(:undrain(@host(host)))
    ["explain"] => :explain
    ["crash", node] => :crash(@node(node))
    ["restart", node] => :restart(@node(node))
    ["cut", node] => :network(:cut(@node(node)))
    ["heal", node] => :network(:heal(@node(node)))
    ["lag", node, extra] => :network(:lag(@node(node), duration(extra)))
    ["lose", share] => :network(:lose(percent(share)))
    ["repeat", share] => :network(:repeat(percent(share)))
    ["hold", share, "up", "to", longest] => :network(:hold(percent(share), duration(longest)))
    ["network", "takes", shortest, "to", longest] => :network(:delay(span(shortest, longest)))
    ["storage", "takes", shortest, "to", longest] => :storage_takes(span(shortest, longest))
    ["slow", disk, extra] => :slow(@disk(disk), duration(extra))
    else => refuse(usage(words[0]) else "{words[0]} isn't a known kind of line")
  }
}

table usage(first_word: Str) -> Str? {
  "zones"                                 => "expected zones NAME..., with no time"
  "host"                                  => "expected host NAME in ZONE slots COUNT, with no time"
  "disk"                                  => "expected disk NAME in ZONE..., with no time"
  "service"                               => "expected service NAME uses DISK..., with no time"
  "group"                                 => "expected group NAME needs COUNT of SERVICE..., with no time"
  "spread"                                => "expected spread GROUP by host, or by zone, with no time"
  "at"                                    => "expected at TIME, and then one event"
  "run"                                   => "expected run SERVICE, and then on HOST, in ZONE or anywhere"
  "move"                                  => "expected move SERVICE to HOST"
  "stop"                                  => "expected stop SERVICE"
  "drain" or "undrain"                    => "expected one host"
  "explain"                               => "expected nothing after explain"
  "crash" or "restart" or "cut" or "heal" => "expected one node"
  "lag"                                   => "expected lag NODE TIME"
  "lose" or "repeat"                      => "expected one share, such as 10%"
  "hold"                                  => "expected hold SHARE up to TIME"
  "network" or "storage"                  => "expected takes TIME to TIME"
  "slow"                                  => "expected slow DISK TIME"
  else                                    => none
}

fn Reader.want(self, name: Str, wish: Wish) -> Event { :instruct(:want(@service(name), wish)) }

fn Reader.service(self, name: Str) -> ServiceId {
  some(:service(id)) = @names.get(name) else refuse_name(name, "service")
  id
}

fn Reader.zone(self, name: Str) -> ZoneId {
  some(:zone(id)) = @names.get(name) else refuse_name(name, "zone")
  id
}

fn Reader.host(self, name: Str) -> HostId {
  some(:node(:host(id))) = @names.get(name) else refuse_name(name, "host")
  id
}

fn Reader.node(self, name: Str) -> Node {
  some(:node(node)) = @names.get(name) else refuse_name(name, "host")
  node
}

fn Reader.disk(self, name: Str) -> DiskId {
  some(:disk(id)) = @names.get(name) else refuse_name(name, "disk of a service")
  id
}

fn parse_size(word: Str) -> Size? { Size.of(try word.parse_digits(10)) }

fn parse_percent(word: Str) -> Percent? { Percent.of(try parse_size(try word.strip_suffix("%"))) }

fn percent(word: Str) -> Percent {
  parse_percent(word) else refuse("{word} isn't a share from 0% to 100%")
}

pub fn is_whole_seconds(length: Duration) -> Bool {
  length >= 0s and length.round_down(1s) == length
}

fn duration(word: Str) -> Duration {
  if time.parse_duration(word) is some(length) and is_whole_seconds(length) { return length }
  refuse("{word} isn't a time in whole seconds, such as 90s or 2m")
}

fn span(from: Str, to: Str) -> Span {
  (shortest, longest) = (duration(from), duration(to))
  if shortest > longest { refuse("{from} is longer than {to}") }
  Span { shortest, longest }
}

fn refuse_name(name: Str, kind: Str) -> never {
  refuse("{name} isn't a {kind} that's listed above")
}

fn refuse_taken(name: Str) -> never { refuse("the name {name} is taken") }

fn refuse(reason: Str) -> never { fail Problem { reason } }
