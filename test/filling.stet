// Fills the built server and empties it, for the scripts in this folder.
import tasks
import ./driver { Client, chunk_size }

// Adds parts, numbered from 1, until they keep being refused. Returns those that were added whole.
pub fn fill(edit agent: Client, additions: fn(Int) -> List<Text>) -> List<Int> {
  var added = List<Int>(), first = 1, refusals = 0
  while refusals < 3 {
    count_before = added.size
    parts = List.filled_by(chunk_size, i => additions(first + i))
    agent.socket.add(parts.map(lines => "{lines.join("\n")}\n").join(""))
    for i, lines in parts {
      replies = lines.map(_ => agent.read_line())
      if not replies.has("ERR unavailable") { added.push(first + i) }
    }

    first += chunk_size
    refusals = if added.size == count_before { refusals + 1 } else { 0 }
    if refusals > 0 { _ = tasks.sleep(300ms) }  // A snapshot's memory may come back.
  }

  added
}

pub fn ask_until_there_is_room(edit agent: Client, request: Str) -> Text {
  deadline = Clock.monotonic() + 10s
  loop {
    agent.socket.add("{request}\n")
    reply = agent.read_line()
    if reply != "ERR unavailable" { return reply }
    if Clock.monotonic() > deadline { panic("there's still no room for {request}") }
    _ = tasks.sleep(100ms)
  }
}

pub fn every_third(parts: [Int]) -> List<Int> {
  List.filled_by(parts.size.ceil_div(3), i => parts[3 * i])
}
