// However its clients send, the built server mustn't keep a large buffer for each of them.
import io
import net
import ./driver {
  Client, connect, expect_peak_within, given_port, long_name, skip_without_enough_files,
  start_server, stop_server,
}

// The server would take 190 MB if it kept 64 KB for each.
const agent_count = 3_000
const line_count = 66

type Pace = all_at_once | one_by_one

// What each agent sends last.
table Ending   | text: Str {
  whole_line   | ""
  half_a_line  | "JOIN web"
  long_listing | "FREE web\n"
}

fn read_replies(edit agent: Client, ending: Ending) {
  for _ in 0..line_count { agent.expect_line("OK 1") }
  if ending is :long_listing {
    agent.expect_line("ERR has_members 200")
    for _ in 0..200 { _ = agent.read_line() }
  }
}

fn check(port: net.Port, pace: Pace, ending: Ending) {
  Log.line("trying {pace.name}, ending in a {ending.name}")
  server = start_server(port, memory_limit: "128M")
  var agents = List.filled_by(agent_count, _ => connect(port))
  agents[0].ask("CREATE web", "OK 1")
  for i in 0..200 { agents[0].ask("JOIN web {long_name(i)}", "OK 1") }

  lines = List.filled_by(line_count, i => "{"JOIN web {long_name(i)}".pad_end(950)}\n").join("")
  for edit agent in agents {
    agent.socket.add(lines + ending.text)
    if pace is :one_by_one { read_replies(edit agent, ending) }
  }

  if pace is :all_at_once {
    for edit agent in agents { read_replies(edit agent, ending) }
  }

  expect_peak_within(server, 128)
  agents.clear()
  stop_server(server)
  io.remove_tree("data")
}

fn main() {
  if skip_without_enough_files() { return }

  port = given_port()
  for pace in Pace.all {
    for ending in Ending.all { check(port, pace, ending) }
  }
}
