// The largest group that the limits allow, for the scripts in this folder. Each of its mounts is
// both a member and a slave, and every name is as long as it can be, so `WHO 1` lists 52 MB.
import net
import ./driver { Client, connect, long_name, max_mounts, max_name_size }

pub const group: Text = "g".repeat(max_name_size)

// The first lines of the replies to `WHO 1` and to the group's FREE.
pub const slaves_head: Text = "OK live group={group} members={max_mounts} slaves={max_mounts}"
pub const members_head: Text = "ERR has_members {max_mounts}"

// The server has to be a fresh one, so that the group gets number 1.
pub fn create_full_group(port: net.Port) {
  var agent = connect(port)
  agent.ask("CREATE {group}", "OK 1")
  for command in ["JOIN", "SLAVE"] {
    agent.ask_for_each(max_mounts, i => "{command} {group} {long_name(i)}", "OK 1")
    agent.ask("{command} {group} one-too-many", "ERR full")
    agent.ask("{command} {group} {long_name(0)}", "OK 1")
  }
}

// Reads the lines that follow `slaves_head`.
pub fn expect_slaves(edit client: Client) {
  for i in 0..max_mounts { client.expect_line("slave {long_name(i)} group={group}") }
}

// Reads the lines that follow `members_head`.
pub fn expect_members(edit client: Client) {
  for i in 0..max_mounts { client.expect_line("member {long_name(i)}") }
}
