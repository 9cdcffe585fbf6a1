// Fills the built server, and removes a third of what it holds, which has to make room. It runs in
// an empty folder, with the program's path in PROGRAM and a free port in PORT.
import io
import net
import settings
import tasks
import ./driver { Client, connect, start_server, stop_server }

const chunk_size = 1_000

// Adds parts, numbered from 1, until they keep being refused. Returns those that were added whole.
fn fill(edit agent: Client, additions: fn(Int) -> List<Text>) -> List<Int> {
  var added = List<Int>(), first = 1, refusals = 0
  while refusals < 3 {
    count_before = added.size
    parts = List.filled_by(chunk_size, i => additions(first + i))
    agent.socket.add(parts.map(lines => "{lines.join("\n")}\n").join(""))
    for i, lines in parts {
      replies = lines.map(_ => agent.read_line())
      if not replies.has("ERR unavailable") { added.push(first + i) }
    }

    first += chunk_size
    refusals = if added.size == count_before { refusals + 1 } else { 0 }
    if refusals > 0 { _ = tasks.sleep(300ms) }  // A snapshot's memory may come back.
  }

  added
}

// Sends each line, and passes its index and its reply to `is_right`.
fn ask_all(edit agent: Client, lines: [Text], is_right: fn(Int, Str) -> Bool) {
  for first in 0..lines.size by chunk_size {
    chunk = lines[first..].first_items(chunk_size)
    agent.socket.add("{chunk.join("\n")}\n")
    for i, line in chunk {
      reply = agent.read_line()
      if not is_right(first + i, reply) { panic("{line} got {reply}") }
    }
  }
}

fn ask_until_there_is_room(edit agent: Client, request: Str) -> Text {
  deadline = Clock.monotonic() + 10s
  loop {
    agent.socket.add("{request}\n")
    reply = agent.read_line()
    if reply != "ERR unavailable" { return reply }
    if Clock.monotonic() > deadline { panic("there's still no room for {request}") }
    _ = tasks.sleep(100ms)
  }
}

fn every_third(parts: [Int]) -> List<Int> {
  List.filled_by(parts.size.ceil_div(3), i => parts[3 * i])
}

fn check_short_groups(port: net.Port) {
  server = start_server(port, memory_limit: "512M")
  var agent = connect(port)
  groups = fill(edit agent, i => ["CREATE g{i}"])
  frees = every_third(groups).map(i => "FREE g{i}")
  ask_all(edit agent, frees, (i, reply) => reply == "OK {3 * i + 1} 0")

  if ask_until_there_is_room(edit agent, "CREATE new") != "OK 1" { panic("1 wasn't used again") }
  agent.ask("JOIN g2 n1:/a", "OK 2")
  creates = List.filled_by(100_000, i => "CREATE h{i + 1}")
  ask_all(edit agent, creates, (i, reply) => reply == "OK {3 * i + 4}")
  Net.close(agent.socket)
  stop_server(server)
  io.remove_tree("data")
}

// ## Every kind of state

// A way to use memory, with the lines that add its i'th part and those that take that away again.
// The names are short, since long ones give their own memory back.
type Load = groups | members | slaves | machines | held_numbers | groups_with_mounts

const hub_count = 20

fn Load.additions(self, i: Int) -> List<Text> {
  match self {
    :groups => ["CREATE g{i}"]
    :members => ["JOIN hub{i % hub_count} m{i}"]
    :slaves => ["SLAVE hub{i % hub_count} n1:{i}"]
    :machines => ["JOIN hub{i % hub_count} n{i}:"]
    :held_numbers => ["CREATE g{i}", "SLAVE g{i} m{i}", "FREE g{i}"]
    :groups_with_mounts => ["CREATE g{i}", "JOIN g{i} n1:{i}", "SLAVE g{i} n1:{i}"]
  }
}

fn Load.removals(self, i: Int) -> List<Text> {
  match self {
    :groups => ["FREE g{i}"]
    :members => ["LEAVE hub{i % hub_count} m{i}"]
    :slaves => ["UNSLAVE n1:{i}"]
    :machines => ["LEAVE hub{i % hub_count} n{i}:"]
    :held_numbers => ["UNSLAVE m{i}"]
    :groups_with_mounts => ["LEAVE g{i} n1:{i}", "UNSLAVE n1:{i}", "FREE g{i}"]
  }
}

type Third = spread_out | oldest | newest

fn Third.of(self, parts: [Int]) -> List<Int> {
  match self {
    :spread_out => every_third(parts)
    :oldest => parts.first_items(parts.size.ceil_div(3))
    :newest => parts.last_items(parts.size.ceil_div(3))
  }
}

// There has to be room for a twentieth as many parts, and not just for one more.
fn check_load(port: net.Port, load: Load, third: Third, memory_limit: Literal) {
  Log.line("trying {load.name}, with the {third.name} third removed")
  server = start_server(port, memory_limit)
  var agent = connect(port)
  for i in 0..hub_count { agent.ask("CREATE hub{i}", "OK {i + 1}") }
  parts = fill(edit agent, i => load.additions(i))
  removed = third.of(parts)
  ask_all(
    edit agent,
    removed.flat_map(i => load.removals(i)),
    (_, reply) => reply.starts_with("OK"),
  )

  _ = ask_until_there_is_room(edit agent, "CREATE new")
  additions = removed[..parts.size / 20].flat_map(i => load.additions(i))
  ask_all(edit agent, additions, (_, reply) => reply.starts_with("OK"))
  Net.close(agent.socket)
  stop_server(server)
  io.remove_tree("data")
}

fn main() {
  port = settings.port("PORT") else panic("PORT isn't set")

  // A server is often full because a table has just doubled, as the groups' do at 28M. At 26M
  // that takes so much that the command is undone.
  for load in Load.all {
    check_load(port, load, :spread_out, "28M")
    check_load(port, load, :oldest, "26M")
    check_load(port, load, :newest, "40M")
  }

  check_short_groups(port)
}
