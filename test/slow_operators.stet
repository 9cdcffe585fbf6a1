// Tries the built server on the requests that come while operators are slow to read the longest
// listing.
import io
import net
import tasks
import ./driver { Client, connect, given_port, long_name, max_mounts, start_server, stop_server }
import ./full_group {
  create_full_group, expect_members, expect_slaves, group, members_head, slaves_head,
}

// Returns an operator who has asked for the group's 52 MB listing, and reads only its first line.
fn stalled_operator(port: net.Port) -> Client {
  var operator = connect(port)
  operator.ask("WHO 1", slaves_head)
  operator
}

// Two stalled operators leave room for 56,000 mounts, so a third long listing waits.
fn check_waiting_listings(port: net.Port) {
  var stalled = List.filled_by(2, _ => stalled_operator(port))
  var waiting = connect(port), behind = connect(port), other = connect(port)
  other.ask("CREATE spare", "OK 2")
  for i in 0..101 { other.ask("SLAVE spare {long_name(i + max_mounts)}", "OK 2") }

  waiting.socket.add("FREE {group}\nJOIN spare late\n")
  _ = tasks.sleep(500ms)

  // This would fit, but it isn't short enough to pass.
  behind.socket.add("WHO 2\nJOIN spare behind\n")
  _ = tasks.sleep(500ms)

  // The requests after those haven't been run, but everyone else's go on.
  other.ask("TRACE late", "OK shared=0 master=0")
  other.ask("TRACE behind", "OK shared=0 master=0")
  other.ask("JOIN spare early", "OK 2")
  other.ask("FREE spare", "ERR has_members 1")
  other.expect_line("member early")

  // A wait ends when the listing gets short,
  other.ask("UNSLAVE {long_name(max_mounts + 100)}", "OK 2 100")
  behind.expect_line("OK live group=spare members=1 slaves=100")
  for i in 0..100 { behind.expect_line("slave {long_name(i + max_mounts)}") }
  behind.expect_line("OK 2")

  // or when an operator reads its listing,
  expect_slaves(edit stalled[0])
  waiting.expect_line(members_head)
  expect_members(edit waiting)
  waiting.expect_line("OK 2")

  // or when one hangs up.
  stalled.push(stalled_operator(port))
  waiting.socket.add("WHO 1\n")
  _ = tasks.sleep(500ms)
  other.ask("LEAVE {group} {long_name(0)}", "OK {max_mounts - 1}")
  _ = stalled.pop()
  waiting.expect_line("OK live group={group} members={max_mounts - 1} slaves={max_mounts}")
}

// However many operators are slow to read, an agent can free a group and ask about its number.
fn check_free_beside_slow_operators(port: net.Port) {
  operators = List.filled_by(4, _ => connect(port))
  for operator in operators { operator.socket.add("WHO 1\n") }
  _ = tasks.sleep(2s)

  var agent = connect(port)
  tasks.limit_waits(20s, () => {  // The operators would be disconnected after 30 s.
    agent.ask("CREATE small", "OK 2")
    agent.ask("FREE small", "OK 2 0")
    agent.ask("WHO 2", "OK free")
  })
}

// While a listing waits for slow operators, long pages wait behind it. Short ones and DROPs don't.
fn check_machines_beside_slow_operators(port: net.Port) {
  var agent = connect(port), mounts = connect(port), machines = connect(port)
  agent.ask("CREATE small", "OK 2")
  for i in 0..101 {
    agent.ask("JOIN small a:/{i}", "OK 2")
    agent.ask("JOIN small b{i.zero_pad(3)}:/", "OK 2")
  }

  var operators = List.filled_by(2, _ => stalled_operator(port))
  operators.push(connect(port))
  operators[2].socket.add("WHO 1\n")
  _ = tasks.sleep(500ms)
  mounts.socket.add("MOUNTS a\n")
  machines.socket.add("MACHINES\n")
  _ = tasks.sleep(500ms)

  // The replies to those two show that they ran after this.
  tasks.limit_waits(20s, () => {  // The operators would be disconnected after 30 s.
    agent.ask("MACHINES b099", "OK machines=102 listed=1")
    agent.expect_line("machine b100 mounts=1")
    agent.ask("DROP a {agent.stamp_of("a", 101)}", "OK mounts=101 freed=0 released=0")
    mounts.expect_line("ERR no_machine")
  })

  operators.clear()
  machines.expect_line("OK machines=101 listed=101")
  for i in 0..101 { agent.ask("LEAVE small b{i.zero_pad(3)}:/", "OK {100 - i}") }
  agent.ask("FREE small", "OK 2 0")
}

// Runs a check on a server of its own, which has only the full group.
fn with_full_group<E>(port: net.Port, check: fn() fails E) {
  server = start_server(port)
  create_full_group(port)
  check()
  stop_server(server)
  io.remove_tree("data")
}

fn main() {
  port = given_port()
  with_full_group(port, () => check_waiting_listings(port))
  with_full_group(port, () => check_free_beside_slow_operators(port))
  with_full_group(port, () => check_machines_beside_slow_operators(port))
}
