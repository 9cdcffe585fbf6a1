// Tries the built server on many agents at once, and on an agent that has finished sending.
import io
import net
import tasks
import ./driver { connect, given_port, kill_server, start_server, stop_server }

const agent_count = 200

// Has each agent create a group of its own, all at once, and returns their replies.
fn create_groups(port: net.Port) -> List<Text> {
  tasks.map_index(agent_count, i => {
    var agent = connect(port)
    agent.socket.add("CREATE agent-{i}\n")
    agent.read_line()
  })
}

fn check_many_agents(port: net.Port) {
  first_run = start_server(port)
  replies = create_groups(port)
  if replies.sorted() != List.filled_by(agent_count, i => "OK {i + 1}").sorted() {
    panic("the agents didn't each get a number of their own")
  }

  kill_server(first_run)

  after_kill = start_server(port)
  if create_groups(port) != replies.map(reply => reply.replace("OK", "ERR exists")) {
    panic("a group didn't keep its number")
  }

  stop_server(after_kill)

  after_shutdown = start_server(port)
  var agent = connect(port)
  agent.ask("CREATE last", "OK {agent_count + 1}")
  stop_server(after_shutdown)
  io.remove_tree("data")
}

// A line with no ending isn't run, but those before it are answered after the client's shutdown.
fn check_unfinished_line(port: net.Port) {
  server = start_server(port)
  var agent = connect(port)
  agent.ask("CREATE web", "OK 1")
  agent.socket.add("WHO 1\nFREE web")
  _ = Net.shutdown(agent.socket)
  agent.expect_line("OK live group=web members=0 slaves=0")
  agent.expect_end()
  stop_server(server)
  io.remove_tree("data")
}

fn main() {
  port = given_port()
  check_many_agents(port)
  check_unfinished_line(port)
}
