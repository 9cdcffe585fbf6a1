// Fills a built server of 512 MB with groups, and frees every third, which has to make room.
import net
import ./driver { connect, given_port, start_server, stop_server }
import ./filling { ask_until_there_is_room, every_third, fill }

fn main() {
  port = given_port()
  server = start_server(port, memory_limit: "512M")
  var agent = connect(port)
  groups = fill(edit agent, i => ["CREATE g{i}"])
  frees = every_third(groups).map(i => "FREE g{i}")
  agent.ask_all(frees, (i, reply) => reply == "OK {3 * i + 1} 0")

  if ask_until_there_is_room(edit agent, "CREATE new") != "OK 1" { panic("1 wasn't used again") }
  agent.ask("JOIN g2 n1:/a", "OK 2")
  creates = List.filled_by(100_000, i => "CREATE h{i + 1}")
  agent.ask_all(creates, (i, reply) => reply == "OK {3 * i + 4}")
  Net.close(agent.socket)
  stop_server(server)
}
