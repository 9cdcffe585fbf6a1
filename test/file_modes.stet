// Checks that the machine's other users can't read what the built server saves.
import file_details
import ./driver { connect, given_port, start_server, stop_server }

fn expect_mode(path: Path, expected: Int) {
  mode = file_details.metadata(path, follow: false)?.mode else panic("{path} is missing")
  if mode != expected { panic("{path} has mode {mode.to_radix(8, 3)}") }
}

fn main() {
  port = given_port()
  _ = ProcessControl.umask(0o022)  // The server inherits this.
  server = start_server(port)
  var agent = connect(port)
  agent.ask("CREATE web", "OK 1")
  stop_server(server)

  expect_mode("data", 0o700)
  expect_mode("data/state_machine.0", 0o600)
  expect_mode("data/state_machine.1", 0o600)
}
