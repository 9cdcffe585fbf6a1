// Fills a built server of 512 MB with groups, and frees every third, which has to make room. It
// runs in an empty folder, with the program's path in PROGRAM and a free port in PORT.
import net
import settings
import ./driver { connect, start_server, stop_server }
import ./filling { ask_all, ask_until_there_is_room, every_third, fill }

fn main() {
  port = settings.port("PORT") else panic("PORT isn't set")
  server = start_server(port, memory_limit: "512M")
  var agent = connect(port)
  groups = fill(edit agent, i => ["CREATE g{i}"])
  frees = every_third(groups).map(i => "FREE g{i}")
  ask_all(edit agent, frees, (i, reply) => reply == "OK {3 * i + 1} 0")

  if ask_until_there_is_room(edit agent, "CREATE new") != "OK 1" { panic("1 wasn't used again") }
  agent.ask("JOIN g2 n1:/a", "OK 2")
  creates = List.filled_by(100_000, i => "CREATE h{i + 1}")
  ask_all(edit agent, creates, (i, reply) => reply == "OK {3 * i + 4}")
  Net.close(agent.socket)
  stop_server(server)
}
