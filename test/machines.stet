// Tries the built server on a very large machine, and on the memory that machines take.
import io
import net
import tasks
import ./driver {
  connect, given_port, kill_server, max_mounts, max_name_size, start_server, stop_server,
}

// If each machine's index kept the room that it had for 41 mounts, the server would be full by the
// 6,000th.
fn check_machines_that_shrink(port: net.Port) {
  server = start_server(port, memory_limit: "16M")
  var agent = connect(port)
  agent.ask("CREATE g", "OK 1")
  for machine in 1..=8_000 {
    joins = List.filled_by(41, i => "JOIN g n{machine}:{i}\n")
    leaves = List.filled_by(40, i => "LEAVE g n{machine}:{i}\n")
    agent.socket.add((joins + leaves).join(""))
    for _ in joins { agent.expect_line("OK 1") }
    for i in 0..40 { agent.expect_line("OK {machine + 39 - i}") }
  }

  stop_server(server)
  io.remove_tree("data")
}

// One machine has 200,000 mounts with the longest names, and the server is killed as it's dropped.
fn check_large_drop(port: net.Port) {
  first_run = start_server(port)
  var agent = connect(port)
  for (command, group, number) in [("JOIN", "y", 1), ("SLAVE", "z", 2)] {
    agent.ask("CREATE {group}", "OK {number}")
    agent.ask_for_each(
      max_mounts,
      i => "{command} {group} n5:{group}{i.zero_pad(max_name_size - 4)}",
      "OK {number}",
    )
  }

  stamp = agent.stamp_of("n5", 2 * max_mounts)
  agent.socket.add("DROP n5 {stamp}\n")
  _ = tasks.sleep(20ms)
  kill_server(first_run)

  // The mounts take nearly all of this, so there's no room for a copy of their names.
  after_kill = start_server(port, memory_limit: "220M")
  agent = connect(port)
  agent.socket.add("MOUNTS n5 n5;\n")
  reply = agent.read_line()
  if reply == "OK mounts=200000 stamp={stamp} listed=0" {
    agent.ask("DROP n5 {stamp}", "OK mounts=200000 freed=1 released=1")
  } else if reply != "ERR no_machine" {
    panic("a DROP was partly done: {reply}")
  }

  agent.ask("WHO 1", "OK free")
  agent.ask("WHO 2", "OK live group=z members=0 slaves=0")
  agent.ask("MACHINES", "OK machines=0 listed=0")
  stop_server(after_kill)
  io.remove_tree("data")
}

fn main() {
  port = given_port()
  check_machines_that_shrink(port)
  check_large_drop(port)
}
