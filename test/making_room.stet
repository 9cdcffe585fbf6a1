// Fills the built server, and removes a third of what it holds, which has to make room.
import io
import net
import ./driver { connect, given_port, start_server, stop_server }
import ./filling { ask_until_there_is_room, every_third, fill }

// A way to use memory, with the lines that add its i'th part and those that take that away again.
// The names are short, since long ones give their own memory back.
type Load = groups | members | slaves | machines | held_numbers | groups_with_mounts

const hub_count = 20

fn Load.additions(self, i: Int) -> List<Text> {
  match self {
    :groups => ["CREATE g{i}"]
    :members => ["JOIN hub{i % hub_count} m{i}"]
    :slaves => ["SLAVE hub{i % hub_count} n1:{i}"]
    :machines => ["JOIN hub{i % hub_count} n{i}:"]
    :held_numbers => ["CREATE g{i}", "SLAVE g{i} m{i}", "FREE g{i}"]
    :groups_with_mounts => ["CREATE g{i}", "JOIN g{i} n1:{i}", "SLAVE g{i} n1:{i}"]
  }
}

fn Load.removals(self, i: Int) -> List<Text> {
  match self {
    :groups => ["FREE g{i}"]
    :members => ["LEAVE hub{i % hub_count} m{i}"]
    :slaves => ["UNSLAVE n1:{i}"]
    :machines => ["LEAVE hub{i % hub_count} n{i}:"]
    :held_numbers => ["UNSLAVE m{i}"]
    :groups_with_mounts => ["LEAVE g{i} n1:{i}", "UNSLAVE n1:{i}", "FREE g{i}"]
  }
}

type Third = spread_out | oldest | newest

fn Third.of(self, parts: [Int]) -> List<Int> {
  match self {
    :spread_out => every_third(parts)
    :oldest => parts.first_items(parts.size.ceil_div(3))
    :newest => parts.last_items(parts.size.ceil_div(3))
  }
}

// There has to be room for a twentieth as many parts, and not just for one more.
fn check_load(port: net.Port, load: Load, third: Third, memory_limit: Literal) {
  Log.line("trying {load.name}, with the {third.name} third removed")
  server = start_server(port, memory_limit)
  var agent = connect(port)
  for i in 0..hub_count { agent.ask("CREATE hub{i}", "OK {i + 1}") }
  parts = fill(edit agent, i => load.additions(i))
  removed = third.of(parts)
  agent.ask_all(removed.flat_map(i => load.removals(i)), (_, reply) => reply.starts_with("OK"))

  _ = ask_until_there_is_room(edit agent, "CREATE new")
  additions = removed[..parts.size / 20].flat_map(i => load.additions(i))
  agent.ask_all(additions, (_, reply) => reply.starts_with("OK"))
  Net.close(agent.socket)
  stop_server(server)
  io.remove_tree("data")
}

fn main() {
  port = given_port()

  // A server is often full because a table has just doubled, as the groups' do at 28M. At 26M
  // that takes so much that the command is undone.
  for load in Load.all {
    check_load(port, load, :spread_out, "28M")
    check_load(port, load, :oldest, "26M")
    check_load(port, load, :newest, "40M")
  }
}
