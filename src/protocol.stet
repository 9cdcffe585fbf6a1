// Turns a line into a request, and a reply into lines. README.md describes the protocol.
import ./engine { Answer, Reply, Request }
import ./keeper { Refusal }
import ./queries { Finding, ListedMachine, ListedMount, Usage }
import ./terms { MachineName, Name, Number, Stamp, max_name_size }

// The longest line, with its ending. It has room for a command and two names.
pub const max_line_size = 1_024

// The longest line that a listing has for one mount or machine.
pub const max_listed_size = "slave  group=\n".size + 2 * max_name_size

// The reply to a line that isn't a request.
pub const syntax_error = "ERR syntax\n"

// The reply to a listing that has waited too long for room.
pub const busy_error = "ERR busy\n"

pub fn parse(line: [u8]) -> Request? {
  claim never panics

  match (try line.utf8()).words().list() {
    ["CREATE", group] => :execute(:create(try Name.of(group)))
    ["FREE", group] => :execute(:free(try Name.of(group)))
    ["JOIN", group, mount] => :execute(:join(try Name.of(group), try Name.of(mount)))
    ["LEAVE", group, mount] => :execute(:leave(try Name.of(group), try Name.of(mount)))
    ["SLAVE", group, mount] => :execute(:slave(try Name.of(group), try Name.of(mount)))
    ["UNSLAVE", mount] => :execute(:unslave(try Name.of(mount)))
    ["RENAME", mount, new_name] => :execute(:rename(try Name.of(mount), try Name.of(new_name)))
    ["DROP", machine, stamp] => {
      :execute(:drop(try MachineName.of(machine), try Stamp.of(try stamp.parse_digits(10))))
    }
    ["WHO", number] => :look_up(:who(try Number.of(try number.parse_digits(10))))
    ["TRACE", mount] => :look_up(:trace(try Name.of(mount)))
    ["MACHINES"] => :look_up(:machines(none))
    ["MACHINES", after] => :look_up(:machines(try MachineName.of(after)))
    ["MOUNTS", machine] => :look_up(:mounts(try MachineName.of(machine), none))
    ["MOUNTS", machine, after] => :look_up(:mounts(try MachineName.of(machine), try Name.of(after)))
    else => none
  }
}

// A listing is sorted, so that a restart doesn't change it. That's done in place, since it may be
// large.
pub fn format(take reply: Reply) -> Text {
  claim never panics

  match take reply {
    :answered(answer) => format_answer(answer)
    :refused(refusal) => format_refusal(refusal)
    :looked_up(finding) => format_finding(finding)
    :failed(failure) => if failure.had_no_effect() { "ERR unavailable\n" } else { "ERR in_doubt\n" }
  }
}

fn format_answer(answer: Answer) -> Text {
  match answer {
    :number(number) => "OK {number}\n"
    :members_left(count) => "OK {count}\n"
    :held_by(number, slaves) => "OK {number} {slaves}\n"
    :dropped(counts) =>
      "OK mounts={counts.mounts} freed={counts.freed} released={counts.released}\n"
    :renamed(shared, master) => format_mount(shared, master)
  }
}

fn format_refusal(take refusal: Refusal) -> Text {
  match take refusal {
    :exists(number) => "ERR exists {number}\n"
    :no_group => "ERR no_group\n"
    :has_members(members) => format_members(members)
    :other_group(number) => "ERR other_group {number}\n"
    :not_member => "ERR not_member\n"
    :other_master(number) => "ERR other_master {number}\n"
    :not_slave => "ERR not_slave\n"
    :full => "ERR full\n"
    :no_machine => "ERR no_machine\n"
    :stale => "ERR stale\n"
    :no_mount => "ERR no_mount\n"
    :taken => "ERR taken\n"
  }
}

fn format_finding(take finding: Finding) -> Text {
  match take finding {
    :unused => "OK free\n"
    :in_use(usage) => format_usage(usage)
    :mount(shared, master) => format_mount(shared, master)
    :machines(total, page) => format_machines(total, page)
    :mounts(total, stamp, page) => format_mounts(total, stamp, page)
    :no_machine => "ERR no_machine\n"
  }
}

fn format_mount(shared: Number?, master: Number?) -> Text {
  "OK shared={shared else 0} master={master else 0}\n"
}

fn format_usage(take usage: Usage) -> Text {
  state = if usage.is_live { "live" } else { "held" }
  var text =
    "OK {state} group={usage.group} members={usage.member_count} slaves={usage.slaves.size}\n"
  usage.slaves.sort_by(slave => slave.mount[..])
  for slave in usage.slaves {
    text.add(match slave.group {
      some(group) => "slave {slave.mount} group={group}\n"
      none => "slave {slave.mount}\n"
    })
  }

  text
}

fn format_members(take members: List<Name>) -> Text {
  var text = "ERR has_members {members.size}\n"
  members.sort()
  for mount in members { text.add("member {mount}\n") }
  text
}

fn format_machines(total: Size, page: [ListedMachine]) -> Text {
  var text = "OK machines={total} listed={page.size}\n"
  for machine in page {
    text.add("machine {machine.name} mounts={machine.mount_count}\n")
  }

  text
}

fn format_mounts(total: Size, stamp: Stamp, page: [ListedMount]) -> Text {
  var text = "OK mounts={total} stamp={stamp} listed={page.size}\n"
  for mount in page {
    text.add("mount {mount.name} shared={mount.shared else 0} master={mount.master else 0}\n")
  }

  text
}
