// Checks that the built server gets back the memory of members that have left. Each group's members
// take a third of the memory, and all but one have left before the next group.
import ./driver { connect, given_port, start_server, stop_server }

fn main() {
  port = given_port()
  server = start_server(port, memory_limit: "32M")
  var agent = connect(port)
  for number in 1..=12 {
    agent.ask("CREATE g{number}", "OK {number}")
    agent.ask("JOIN g{number} stays-{number}", "OK {number}")
    agent.ask_for_each(50_000, i => "JOIN g{number} m{i}", "OK {number}")
    leaves = List.filled_by(50_000, i => "LEAVE g{number} m{i}")
    agent.ask_all(leaves, (i, reply) => reply == "OK {50_000 - i}")
  }

  stop_server(server)
}
