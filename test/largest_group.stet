// Has the built server list the largest group that the limits allow: after a kill, in little memory
// and after a shutdown.
import net
import tasks
import ./driver { Client, connect, given_port, kill_server, long_name, start_server, stop_server }
import ./full_group {
  create_full_group, expect_members, expect_slaves, group, members_head, slaves_head,
}

// Sends the request again, on a new connection, each time that it has waited 5 seconds for room.
fn ask_for_listing(port: net.Port, request: Str, expected: Str) -> Client {
  for _ in 0..10 {
    var operator = connect(port)
    start = Clock.monotonic()
    operator.socket.add("{request}\n")
    line = operator.read_line()
    if line == expected { return operator }
    waited = Clock.monotonic() - start
    if line != "ERR busy" or waited < 5s {
      panic("expected {expected}, but got {line} after {waited}")
    }
  }

  panic("there was never room for {request}")
}

// Together, these listings are more than the server will hold in memory at once.
fn check_listings(port: net.Port, operator_count: Int) {
  tasks.each_index(operator_count, _ => {
    var operator = ask_for_listing(port, "WHO 1", slaves_head)
    expect_slaves(edit operator)

    operator = ask_for_listing(port, "FREE {group}", members_head)
    expect_members(edit operator)
  })
}

// The state takes about 130 MB of the 300, and commands are refused from 210 MB, so one listing
// fits at a time.
fn check_listings_in_little_memory(port: net.Port) {
  var operator = connect(port)
  operator.socket.add("{"WHO 1\n".repeat(4)}CREATE {group}\n")
  for _ in 0..4 {
    operator.expect_line(slaves_head)
    expect_slaves(edit operator)
  }

  operator.expect_line("ERR exists 1")

  var stalled = List.filled_by(4, _ => connect(port))
  for each in stalled { each.socket.add("WHO 1\n") }
  _ = tasks.sleep(3s)
  operator.ask("CREATE {group}", "ERR exists 1")
  stalled.clear()
}

fn main() {
  port = given_port()
  first_run = start_server(port)
  create_full_group(port)
  kill_server(first_run)

  after_kill = start_server(port)
  check_listings(port, operator_count: 8)
  stop_server(after_kill)

  in_little_memory = start_server(port, memory_limit: "300M")
  check_listings_in_little_memory(port)
  stop_server(in_little_memory)

  after_shutdown = start_server(port)
  check_listings(port, operator_count: 1)
  var agent = connect(port)
  agent.ask("TRACE {long_name(7)}", "OK shared=1 master=1")
  stop_server(after_shutdown)
}
