// Tries RENAME on the built server, in a group that's full. It runs in an empty folder, with the
// program's path in PROGRAM and a free port in PORT.
import exec
import settings
import ./driver { Client, connect, max_mounts, max_name_size, start_server, stop_server }

fn short_name(index: Int) -> Text { "n4:/{index}" }

fn long_name(index: Int) -> Text { "n5:/{index.zero_pad(max_name_size - 4)}" }

// Sends a request for each index from 1 to `max_mounts`. They all have to get the same reply.
fn ask_for_each(edit agent: Client, request: fn(Int) -> Text, expected: Str) {
  for first in 1..=max_mounts by 1_000 {
    agent.socket.add(List.filled_by(1_000, i => "{request(first + i)}\n").join(""))
    for _ in 0..1_000 { agent.expect_line(expected) }
  }
}

fn main() {
  port = settings.port("PORT") else panic("PORT isn't set")
  first_run = start_server(port)
  var agent = connect(port)
  for i, group in ["web", "logs", "y"] { agent.ask("CREATE {group}", "OK {i + 1}") }

  ask_for_each(edit agent, i => "JOIN y {short_name(i)}", "OK 3")
  agent.ask("JOIN y n4:/new", "ERR full")
  agent.ask("RENAME n4:/1 n4:/new", "OK shared=3 master=0")
  agent.ask("WHO 3", "OK live group=y members=100000 slaves=0")
  agent.ask("RENAME n4:/new n4:/1", "OK shared=3 master=0")

  // The mounts become all the slaves that a held number may have, and then each is renamed.
  ask_for_each(edit agent, i => "SLAVE web {short_name(i)}", "OK 1")
  agent.ask("FREE web", "OK 1 100000")
  ask_for_each(edit agent, i => "RENAME {short_name(i)} {long_name(i)}", "OK shared=3 master=1")
  _ = exec.stop(first_run, :kill, 10s)

  after_kill = start_server(port)
  agent = connect(port)
  agent.ask("MACHINES", "OK machines=1 listed=1")
  agent.expect_line("machine n5 mounts=100000")
  agent.ask("WHO 3", "OK live group=y members=100000 slaves=0")
  agent.ask("WHO 1", "OK held group=web members=0 slaves=100000")
  for i in 1..=max_mounts { agent.expect_line("slave {long_name(i)} group=y") }
  stop_server(after_kill)
}
