// Has as many agents as the built server allows each send 600 JOINs without waiting. It takes over
// a minute, so the gate doesn't run it. After `stet build`, run it in an empty folder, with the
// program's path in PROGRAM and a free port in PORT.
import ../test/driver {
  connect, expect_peak_within, given_port, max_connections, start_server, stop_server,
}

fn main() {
  port = given_port()
  server = start_server(port, memory_limit: "512M")
  var operator = connect(port)
  operator.ask("CREATE web", "OK 1")

  joins = List.filled_by(600, i => "JOIN web n1:/{i.zero_pad(96)}\n").join("")
  var agents = List.filled_by(max_connections - 1, _ => connect(port))
  for agent in agents { agent.socket.add(joins) }
  for edit agent in agents {
    for _ in 0..600 { agent.expect_line("OK 1") }
  }

  operator.ask("WHO 1", "OK live group=web members=600 slaves=0")
  expect_peak_within(server, 512)
  agents.clear()
  stop_server(server)
}
