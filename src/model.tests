// A slow, plain version of the server, written from the spec and README.md. It calls none of the
// server's code, and has no counts or indexes to keep up to date.

// With so few names, generated steps often meet.
pub type Group = red | green | blue
pub type Mount = m1 | m2 | m3

pub type Step =
  | create(Group)
  | free(Group)
  | join(Group, Mount)
  | leave(Group, Mount)
  | slave(Group, Mount)
  | unslave(Mount)

pub fn Step.line(self) -> Text {
  match self {
    :create(group) => "CREATE {group.name}"
    :free(group) => "FREE {group.name}"
    :join(group, mount) => "JOIN {group.name} {mount.name}"
    :leave(group, mount) => "LEAVE {group.name} {mount.name}"
    :slave(group, mount) => "SLAVE {group.name} {mount.name}"
    :unslave(mount) => "UNSLAVE {mount.name}"
  }
}

// Three live groups and three slaves can use six numbers, so the seventh is always free.
pub const max_number = 7

// Between them, these show the whole state.
pub fn all_queries() -> List<Text> {
  List.filled_by(max_number, i => "WHO {i + 1}") + Mount.all.map(mount => "TRACE {mount.name}")
}

data LiveGroup { group: Group, number: Int }
data Member { mount: Mount, group: Group }
data Slave { mount: Mount, master: Int, master_group: Group }

pub type Model { live: List<LiveGroup> = [], members: List<Member> = [], slaves: List<Slave> = [] }

pub fn Model.new() -> Model { Model {} }

fn Model.number_of(self, group: Group) -> Int? {
  @live.first_where(each => each.group == group)?.number
}

fn Model.group_of(self, mount: Mount) -> Group? {
  @members.first_where(each => each.mount == mount)?.group
}

fn Model.master_of(self, mount: Mount) -> Int? {
  @slaves.first_where(each => each.mount == mount)?.master
}

fn Model.members_of(self, group: Group) -> List<Mount> {
  Mount.all.filter(mount => @group_of(mount) == group)
}

fn Model.slaves_of(self, number: Int) -> List<Mount> {
  Mount.all.filter(mount => @master_of(mount) == number)
}

// Takes a step, and returns its reply without the last line ending.
pub fn Model.apply(edit self, step: Step) -> Text {
  match step {
    :create(group) => {
      if @number_of(group) is some(number) { return "ERR exists {number}" }
      var number = 1
      while @live.any(each => each.number == number) or @slaves_of(number).size > 0 { number += 1 }
      @live.push(LiveGroup { group, number })
      "OK {number}"
    }
    :free(group) => {
      number = @number_of(group) else return "ERR no_group"
      lines = @members_of(group).map(mount => "\nmember {mount.name}")
      if lines.size > 0 { return "ERR has_members {lines.size}{lines.join("")}" }
      @live.retain(each => each.group != group)
      "OK {number} {@slaves_of(number).size}"
    }
    :join(group, mount) => {
      number = @number_of(group) else return "ERR no_group"
      current = @group_of(mount) else group
      if current != group { return "ERR other_group {@number_of(current) else 0}" }
      @members.push_unique(Member { mount, group })
      "OK {number}"
    }
    :leave(group, mount) => {
      if @number_of(group) is none { return "ERR no_group" }
      if @group_of(mount) != group { return "ERR not_member" }
      @members.retain(each => each.mount != mount)
      "OK {@members_of(group).size}"
    }
    :slave(group, mount) => {
      number = @number_of(group) else return "ERR no_group"
      current = @master_of(mount) else number
      if current != number { return "ERR other_master {current}" }
      @slaves.push_unique(Slave { mount, master: number, master_group: group })
      "OK {number}"
    }
    :unslave(mount) => {
      number = @master_of(mount) else return "ERR not_slave"
      @slaves.retain(each => each.mount != mount)
      "OK {number} {@slaves_of(number).size}"
    }
  }
}

// The replies to `all_queries`.
pub fn Model.all_findings(self) -> List<Text> {
  List.filled_by(max_number, i => @who(i + 1)) + Mount.all.map(mount => @trace_mount(mount))
}

fn Model.who(self, number: Int) -> Text {
  lines = @slaves_of(number).map(mount => match @group_of(mount) {
    some(group) => "\nslave {mount.name} group={group.name}"
    none => "\nslave {mount.name}"
  })

  slaves = "slaves={lines.size}{lines.join("")}"
  if @live.first_where(each => each.number == number) is some(found) {
    return "OK live group={found.group.name} members={@members_of(found.group).size} {slaves}"
  }

  slave = @slaves.first_where(each => each.master == number) else return "OK free"
  "OK held group={slave.master_group.name} members=0 {slaves}"
}

fn Model.trace_mount(self, mount: Mount) -> Text {
  shared = if @group_of(mount) is some(group) { @number_of(group) } else { none }
  "OK shared={shared else 0} master={@master_of(mount) else 0}"
}
