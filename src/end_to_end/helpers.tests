// The tests in this folder run the real main on a simulated network, disk and clock.
import server/scenarios { kill, power_loss, send_sigterm, start, write_bytes }
import ../main
import ../model

// `files` are on the disk before the server starts.
pub fn with_server(files: [(Str, [u8])] = [], scenario: fn()) {
  scenarios.run(main.main, settings: ["--listen", "127.0.0.1:8090"], files: files, scenario)
}

// Sends lines on the named connection, which stays open. Returns the replies without their last
// line ending, or an empty text if there were none.
pub fn send(connection: Str, lines: Str) -> Text {
  write_bytes(connection, "{lines}\n", 10s).bytes().utf8_lossy().trim_end()
}

pub type Stop = shutdown | crash | power_failure

pub fn restart(stop: Stop) {
  match stop {
    :shutdown => send_sigterm()
    :crash => kill()
    :power_failure => power_loss()
  }

  start([])
}

// Returns the replies to the model's queries, which show the whole state.
pub fn all_findings(connection: Str) -> Text { send(connection, model.all_queries().join("\n")) }

pub fn stamp_of(connection: Str, machine: Str) -> Int {
  reply = send(connection, "MOUNTS {machine}")
  reply.words().get(2)?.strip_prefix("stamp=")?.to_int() else panic("there's no stamp in {reply}")
}

// Gives n1 a mount of each kind, which `n1_mounts` lists.
pub fn set_up_machines() {
  expect send("a", "CREATE web\nCREATE logs\nCREATE tmp\nCREATE old\nCREATE idle")
    == "OK 1\nOK 2\nOK 3\nOK 4\nOK 5"
  for line in [
    "JOIN web n1:/a", "JOIN web n10:/a", "JOIN web n1", "JOIN logs n1:/b", "SLAVE logs n2:/b",
    "JOIN tmp n1:/c", "SLAVE tmp n1:/c", "SLAVE old n1:/d", "FREE old", "SLAVE idle n1:/e",
  ] {
    expect send("a", line).starts_with("OK")
  }
}

pub const n1_mounts: List<Text> = [
  "\nmount n1:/a shared=1 master=0",
  "\nmount n1:/b shared=2 master=0",
  "\nmount n1:/c shared=3 master=3",
  "\nmount n1:/d shared=0 master=4",
  "\nmount n1:/e shared=0 master=5",
]
