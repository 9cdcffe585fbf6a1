// Tries RENAME on the built server, in a group that's full.
import ./driver {
  Client, connect, given_port, kill_server, max_mounts, max_name_size, start_server, stop_server,
}

fn old_name(index: Int) -> Text { "n4:/{index}" }

// These are as long as a name can be, and sort in the order of their indexes.
fn new_name(index: Int) -> Text { "n5:/{index.zero_pad(max_name_size - 4)}" }

fn main() {
  port = given_port()
  first_run = start_server(port)
  var agent = connect(port)
  for i, group in ["web", "logs", "y"] { agent.ask("CREATE {group}", "OK {i + 1}") }

  agent.ask_for_each(max_mounts, i => "JOIN y {old_name(i)}", "OK 3")
  agent.ask("JOIN y n4:/new", "ERR full")
  agent.ask("RENAME n4:/1 n4:/new", "OK shared=3 master=0")
  agent.ask("WHO 3", "OK live group=y members=100000 slaves=0")
  agent.ask("RENAME n4:/new n4:/1", "OK shared=3 master=0")

  // The mounts become all the slaves that a held number may have, and then each is renamed.
  agent.ask_for_each(max_mounts, i => "SLAVE web {old_name(i)}", "OK 1")
  agent.ask("FREE web", "OK 1 100000")
  agent.ask_for_each(max_mounts, i => "RENAME {old_name(i)} {new_name(i)}", "OK shared=3 master=1")
  kill_server(first_run)

  after_kill = start_server(port)
  agent = connect(port)
  agent.ask("MACHINES", "OK machines=1 listed=1")
  agent.expect_line("machine n5 mounts=100000")
  agent.ask("WHO 3", "OK live group=y members=100000 slaves=0")
  agent.ask("WHO 1", "OK held group=web members=0 slaves=100000")
  for i in 0..max_mounts { agent.expect_line("slave {new_name(i)} group=y") }
  stop_server(after_kill)
}
