// Tries the built server on what a simulation can't show: real sockets, many agents, and the
// largest group that the limits allow.
import io
import net
import tasks
import ./driver {
  Client, connect, fill_group, given_port, kill_server, long_name, max_mounts, max_name_size,
  start_server, stop_server,
}

const agent_count = 200

fn check_many_agents(port: net.Port) {
  replies = tasks.map_index(agent_count, i => {
    var agent = connect(port)
    agent.socket.add("CREATE agent-{i}\n")
    agent.read_line()
  })

  if replies.sorted() != List.filled_by(agent_count, i => "OK {i + 2}").sorted() {
    panic("the agents didn't each get a number of their own")
  }
}

// Sends the request again, on a new connection, each time that it has waited 5 seconds for room.
fn ask_for_listing(port: net.Port, request: Str, expected: Str) -> Client {
  for _ in 0..10 {
    var operator = connect(port)
    start = Clock.monotonic()
    operator.socket.add("{request}\n")
    line = operator.read_line()
    if line == expected { return operator }
    waited = Clock.monotonic() - start
    if line != "ERR busy" or waited < 5s {
      panic("expected {expected}, but got {line} after {waited}")
    }
  }

  panic("there was never room for {request}")
}

// Together, these listings are more than the server will hold in memory at once.
fn check_listings(port: net.Port, group: Str, operator_count: Int) {
  tasks.each_index(operator_count, _ => {
    head = "OK live group={group} members={max_mounts} slaves={max_mounts}"
    var operator = ask_for_listing(port, "WHO 1", head)
    for i in 0..max_mounts { operator.expect_line("slave {long_name(i)} group={group}") }

    operator = ask_for_listing(port, "FREE {group}", "ERR has_members {max_mounts}")
    for i in 0..max_mounts { operator.expect_line("member {long_name(i)}") }
  })
}

// Returns an operator who has asked for the group's 52 MB listing, and reads only its first line.
fn stalled_operator(port: net.Port, group: Str) -> Client {
  var operator = connect(port)
  operator.ask("WHO 1", "OK live group={group} members={max_mounts} slaves={max_mounts}")
  operator
}

// Two stalled operators leave room for 56,000 mounts, so a third long listing waits.
fn check_waiting_listings(port: net.Port, group: Str) {
  var stalled = List.filled_by(2, _ => stalled_operator(port, group))
  var waiting = connect(port), behind = connect(port), other = connect(port)
  number = agent_count + 2
  other.ask("CREATE spare", "OK {number}")
  for i in 0..101 {
    other.ask("SLAVE spare {long_name(i + max_mounts)}", "OK {number}")
  }

  waiting.socket.add("FREE {group}\nJOIN spare late\n")
  _ = tasks.sleep(500ms)

  // This would fit, but it isn't short enough to pass.
  behind.socket.add("WHO {number}\nJOIN spare behind\n")
  _ = tasks.sleep(500ms)

  // The requests after those haven't been run, but everyone else's go on.
  other.ask("TRACE late", "OK shared=0 master=0")
  other.ask("TRACE behind", "OK shared=0 master=0")
  other.ask("JOIN spare early", "OK {number}")
  other.ask("FREE spare", "ERR has_members 1")
  other.expect_line("member early")

  // A wait ends when the listing gets short,
  other.ask("UNSLAVE {long_name(max_mounts + 100)}", "OK {number} 100")
  behind.expect_line("OK live group=spare members=1 slaves=100")
  for i in 0..100 { behind.expect_line("slave {long_name(i + max_mounts)}") }
  behind.expect_line("OK {number}")

  // or when an operator reads its listing,
  for i in 0..max_mounts { stalled[0].expect_line("slave {long_name(i)} group={group}") }
  waiting.expect_line("ERR has_members {max_mounts}")
  for i in 0..max_mounts { waiting.expect_line("member {long_name(i)}") }
  waiting.expect_line("OK {number}")

  // or when one hangs up.
  stalled.push(stalled_operator(port, group))
  waiting.socket.add("WHO 1\n")
  _ = tasks.sleep(500ms)
  other.ask("LEAVE {group} {long_name(0)}", "OK {max_mounts - 1}")
  _ = stalled.pop()
  waiting.expect_line("OK live group={group} members={max_mounts - 1} slaves={max_mounts}")
}

// However many operators are slow to read, an agent can free a group and ask about its number.
fn check_free_beside_slow_operators(port: net.Port) {
  operators = List.filled_by(4, _ => connect(port))
  for operator in operators { operator.socket.add("WHO 1\n") }
  _ = tasks.sleep(2s)

  var agent = connect(port)
  number = agent_count + 2
  tasks.limit_waits(20s, () => {  // The operators would be disconnected after 30 s.
    agent.ask("CREATE small", "OK {number}")
    agent.ask("FREE small", "OK {number} 0")
    agent.ask("WHO {number}", "OK free")
  })
}

// While a listing waits for slow operators, long pages wait behind it. Short ones and DROPs don't.
fn check_machines_beside_slow_operators(port: net.Port, group: Str) {
  var agent = connect(port), mounts = connect(port), machines = connect(port)
  number = agent_count + 2
  agent.ask("CREATE small", "OK {number}")
  for i in 0..101 {
    agent.ask("JOIN small a:/{i}", "OK {number}")
    agent.ask("JOIN small b{i.zero_pad(3)}:/", "OK {number}")
  }

  var operators = List.filled_by(2, _ => stalled_operator(port, group))
  operators.push(connect(port))
  operators[2].socket.add("WHO 1\n")
  _ = tasks.sleep(500ms)
  mounts.socket.add("MOUNTS a\n")
  machines.socket.add("MACHINES\n")
  _ = tasks.sleep(500ms)

  // The replies to those two show that they ran after this.
  tasks.limit_waits(20s, () => {  // The operators would be disconnected after 30 s.
    agent.ask("MACHINES b099", "OK machines=102 listed=1")
    agent.expect_line("machine b100 mounts=1")
    agent.ask("DROP a {agent.stamp_of("a", 101)}", "OK mounts=101 freed=0 released=0")
    mounts.expect_line("ERR no_machine")
  })

  operators.clear()
  machines.expect_line("OK machines=101 listed=101")
  for i in 0..101 { agent.ask("LEAVE small b{i.zero_pad(3)}:/", "OK {100 - i}") }
  agent.ask("FREE small", "OK {number} 0")
}

// The state takes about 130 MB, and commands are refused from 210 MB, so one listing fits at a
// time.
fn check_listings_in_little_memory(port: net.Port, group: Str) {
  server = start_server(port, memory_limit: "300M")
  var operator = connect(port)
  operator.socket.add("{"WHO 1\n".repeat(4)}CREATE {group}\n")
  for _ in 0..4 {
    operator.expect_line("OK live group={group} members={max_mounts} slaves={max_mounts}")
    for i in 0..max_mounts { operator.expect_line("slave {long_name(i)} group={group}") }
  }

  operator.expect_line("ERR exists 1")

  var stalled = List.filled_by(4, _ => connect(port))
  for each in stalled { each.socket.add("WHO 1\n") }
  _ = tasks.sleep(3s)
  operator.ask("CREATE {group}", "ERR exists 1")
  stalled.clear()
  stop_server(server)
}

// Each group's members take a third of the memory, and all but one have left before the next group.
fn check_groups_that_shrink(port: net.Port) {
  server = start_server(port, memory_limit: "32M")
  var agent = connect(port)
  for number in 1..=12 {
    agent.ask("CREATE g{number}", "OK {number}")
    agent.ask("JOIN g{number} stays-{number}", "OK {number}")
    agent.ask_for_each(50_000, i => "JOIN g{number} m{i}", "OK {number}")
    leaves = List.filled_by(50_000, i => "LEAVE g{number} m{i}")
    agent.ask_all(leaves, (i, reply) => reply == "OK {50_000 - i}")
  }

  stop_server(server)
  io.remove_tree("data")
}

fn main() {
  port = given_port()
  check_groups_that_shrink(port)

  group = "g".repeat(max_name_size)

  first_run = start_server(port)
  var agent = connect(port)
  agent.ask("CREATE {group}", "OK 1")
  check_many_agents(port)
  fill_group(port, group)
  kill_server(first_run)

  after_kill = start_server(port)
  check_listings(port, group, 8)
  check_free_beside_slow_operators(port)
  check_machines_beside_slow_operators(port, group)
  stop_server(after_kill)

  check_listings_in_little_memory(port, group)

  after_shutdown = start_server(port)
  check_listings(port, group, 1)
  check_waiting_listings(port, group)
  agent = connect(port)
  agent.ask("CREATE last", "OK {agent_count + 3}")

  // A line with no ending isn't run, but those before it are answered after the client's shutdown.
  agent.socket.add("TRACE {long_name(7)}\nFREE last")
  _ = Net.shutdown(agent.socket)
  agent.expect_line("OK shared=1 master=1")
  if agent.socket.next_line(edit agent.lines) { panic("an unfinished line was answered") }
  stop_server(after_shutdown)
}
