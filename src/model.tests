// A slow, plain version of the server, written from the spec and README.md. It calls none of the
// server's code, and has no counts or indexes to keep up to date.

// With so few names, generated steps often meet.
pub type Group = red | green | blue
pub type Machine = n1 | n10
pub type EarlyStamp = Int where 1 <= it <= 4

pub table Mount | path: Str {
  m1            | "n1:/a"
  m2            | "n1:/b"
  m3            | "n10:/a"
  m4            | "n1"
}

pub type Step =
  | create(Group)
  | free(Group)
  | join(Group, Mount)
  | leave(Group, Mount)
  | slave(Group, Mount)
  | unslave(Mount)
  | drop(Machine, EarlyStamp)
  | rename(Mount, Mount)

pub fn Step.line(self) -> Text {
  match self {
    :create(group) => "CREATE {group.name}"
    :free(group) => "FREE {group.name}"
    :join(group, mount) => "JOIN {group.name} {mount.path}"
    :leave(group, mount) => "LEAVE {group.name} {mount.path}"
    :slave(group, mount) => "SLAVE {group.name} {mount.path}"
    :unslave(mount) => "UNSLAVE {mount.path}"
    :drop(machine, stamp) => "DROP {machine.name} {stamp}"
    :rename(mount, new_name) => "RENAME {mount.path} {new_name.path}"
  }
}

// Three live groups and four slaves can use seven numbers, so the eighth is always free.
pub const max_number = 8

// Between them, these show the whole state.
pub fn all_queries() -> List<Text> {
  List.filled_by(max_number, i => "WHO {i + 1}")
    + Mount.all.map(mount => "TRACE {mount.path}")
    + ["MACHINES"]
    + Machine.all.map(machine => "MOUNTS {machine.name}")
}

data LiveGroup { group: Text, number: Int }
data Member { mount: Text, group: Text }
data Slave { mount: Text, master: Int, master_group: Text }

pub type Model {
  live: List<LiveGroup> = [],
  members: List<Member> = [],
  slaves: List<Slave> = [],
  recorded: List<Text> = [],  // The name that each successful JOIN, SLAVE and RENAME recorded.
}

pub fn Model.new() -> Model { Model {} }

fn Model.number_of(self, group: Str) -> Int? {
  @live.first_where(each => each.group == group)?.number
}

fn Model.group_of(self, mount: Str) -> Text? {
  @members.first_where(each => each.mount == mount)?.group
}

fn Model.master_of(self, mount: Str) -> Int? {
  @slaves.first_where(each => each.mount == mount)?.master
}

fn Model.members_of(self, group: Str) -> List<Text> {
  @members.filter(each => each.group == group).map(each => each.mount).sorted()
}

fn Model.slaves_of(self, number: Int) -> List<Text> {
  @slaves.filter(each => each.master == number).map(each => each.mount).sorted()
}

// Every mount that's a member or a slave, once each and sorted.
fn Model.mounts(self) -> List<Text> {
  Set.of(@members.map(each => each.mount) + @slaves.map(each => each.mount)).keys().sorted()
}

fn Model.mounts_on(self, machine: Str) -> List<Text> {
  @mounts().filter(mount => mount.starts_with("{machine}:"))
}

// The server may pick any stamps. This picks the same ones, so that replies can be compared.
pub fn Model.stamp_of(self, machine: Str) -> Int? {
  if @mounts_on(machine).is_empty() { return none }
  stamped = @recorded.filter(mount => has_machine(mount))
  (try stamped.find_last_where(mount => mount.starts_with("{machine}:"))) + 1
}

fn has_machine(mount: Str) -> Bool { mount.has(':') and not mount.starts_with(":") }

// Runs a request with any names in it, and returns its reply without the last line ending.
pub fn Model.apply(edit self, line: Str) -> Text {
  match line.words().list() {
    ["CREATE", group] => {
      if @number_of(group) is some(number) { return "ERR exists {number}" }
      var number = 1
      while @live.any(each => each.number == number) or @slaves_of(number).size > 0 { number += 1 }
      @live.push(LiveGroup { group, number })
      "OK {number}"
    }
    ["FREE", group] => {
      number = @number_of(group) else return "ERR no_group"
      lines = @members_of(group).map(mount => "\nmember {mount}")
      if lines.size > 0 { return "ERR has_members {lines.size}{lines.join("")}" }
      @live.retain(each => each.group != group)
      "OK {number} {@slaves_of(number).size}"
    }
    ["JOIN", group, mount] => {
      number = @number_of(group) else return "ERR no_group"
      current = @group_of(mount) else Text(group)
      if current != group { return "ERR other_group {@number_of(current) else 0}" }
      @members.push_unique(Member { mount, group })
      @recorded.push(mount)
      "OK {number}"
    }
    ["LEAVE", group, mount] => {
      if @number_of(group) is none { return "ERR no_group" }
      if @group_of(mount) != group { return "ERR not_member" }
      @members.retain(each => each.mount != mount)
      "OK {@members_of(group).size}"
    }
    ["SLAVE", group, mount] => {
      number = @number_of(group) else return "ERR no_group"
      current = @master_of(mount) else number
      if current != number { return "ERR other_master {current}" }
      @slaves.push_unique(Slave { mount, master: number, master_group: group })
      @recorded.push(mount)
      "OK {number}"
    }
    ["UNSLAVE", mount] => {
      number = @master_of(mount) else return "ERR not_slave"
      @slaves.retain(each => each.mount != mount)
      "OK {number} {@slaves_of(number).size}"
    }
    ["DROP", machine, stamp] => {
      current = @stamp_of(machine) else return "ERR no_machine"
      if stamp.to_int() == current { @drop_machine(machine) } else { "ERR stale" }
    }
    ["RENAME", mount, new_name] => @rename(mount, new_name)
    else => @look_up(line)
  }
}

fn Model.rename(edit self, mount: Str, new_name: Str) -> Text {
  if not @mounts().has(mount) { return "ERR no_mount" }
  if @mounts().has(new_name) { return "ERR taken" }
  for edit member in @members {
    if member.mount == mount { member.mount = new_name }
  }

  for edit slave in @slaves {
    if slave.mount == mount { slave.mount = new_name }
  }

  @recorded.push(new_name)
  @trace_mount(new_name)
}

fn Model.drop_machine(edit self, machine: Str) -> Text {
  mounts = @mounts_on(machine)
  used_before = @used_numbers()
  shrunk = @members.filter(each => mounts.has(each.mount)).map(each => each.group)
  @members.retain(each => not mounts.has(each.mount))
  @slaves.retain(each => not mounts.has(each.mount))

  freed = @live.filter(each => shrunk.has(each.group) and @members_of(each.group).is_empty())
  @live.retain(each => not freed.has(each))
  released = used_before.difference(@used_numbers())
  "OK mounts={mounts.size} freed={freed.size} released={released.size}"
}

fn Model.used_numbers(self) -> Set<Int> {
  Set.of(@live.map(each => each.number) + @slaves.map(each => each.master))
}

fn Model.look_up(self, line: Str) -> Text {
  match line.words().list() {
    ["WHO", number] => @who(number.to_int() else panic("WHO takes a number"))
    ["TRACE", mount] => @trace_mount(mount)
    ["MACHINES"] => @list_machines("")
    ["MACHINES", after] => @list_machines(after)
    ["MOUNTS", machine] => @list_mounts(machine, "")
    ["MOUNTS", machine, after] => @list_mounts(machine, after)
    else => panic("the test's lines are requests")
  }
}

// The replies to `all_queries`.
pub fn Model.all_findings(self) -> List<Text> { all_queries().map(line => @look_up(line)) }

fn Model.who(self, number: Int) -> Text {
  lines = @slaves_of(number).map(mount => match @group_of(mount) {
    some(group) => "\nslave {mount} group={group}"
    none => "\nslave {mount}"
  })

  slaves = "slaves={lines.size}{lines.join("")}"
  if @live.first_where(each => each.number == number) is some(found) {
    return "OK live group={found.group} members={@members_of(found.group).size} {slaves}"
  }

  slave = @slaves.first_where(each => each.master == number) else return "OK free"
  "OK held group={slave.master_group} members=0 {slaves}"
}

fn Model.trace_mount(self, mount: Str) -> Text {
  shared = if @group_of(mount) is some(group) { @number_of(group) } else { none }
  "OK shared={shared else 0} master={@master_of(mount) else 0}"
}

fn Model.list_machines(self, after: Str) -> Text {
  named = @mounts().filter(mount => has_machine(mount))
  machines = Set.of(named.map(mount => Text(mount.cut(':').0))).keys().sorted()
  lines = page(machines, after).map(name => "\nmachine {name} mounts={@mounts_on(name).size}")
  "OK machines={machines.size} listed={lines.size}{lines.join("")}"
}

fn Model.list_mounts(self, machine: Str, after: Str) -> Text {
  stamp = @stamp_of(machine) else return "ERR no_machine"
  mounts = @mounts_on(machine)
  lines = page(mounts, after).map(name => "\nmount {name} {@trace_mount(name).trim_prefix("OK ")}")
  "OK mounts={mounts.size} stamp={stamp} listed={lines.size}{lines.join("")}"
}

fn page(names: [Text], after: Str) -> List<Text> {
  copy names.filter(name => name > after).first_items(1_000)
}
