// Tries the built server on clients that give up, while slow readers leave no room for the longest
// listing.
import net
import tasks
import ./driver {
  Client, connect, given_port, max_connections, skip_without_enough_files, start_server,
  stop_server,
}
import ./full_group { create_full_group, expect_slaves, slaves_head }

// Runs `work` while two operators each read the longest listing at 128 KB a second.
fn with_slow_readers<E>(port: net.Port, work: fn() fails E) {
  var readers = List.filled_by(2, _ => connect(port))
  for edit reader in readers { reader.ask("WHO 1", slaves_head) }
  tasks.cancel_when(work, () => read_slowly(readers))
}

fn read_slowly(readers: [Client]) {
  while tasks.sleep(100ms) is :woke {
    for reader in readers {
      var bytes = List<u8>()
      while bytes.size < 12_800
        and Net.read(reader.socket, edit bytes, 12_800 - bytes.size) is :ok(_) {}
    }
  }
}

fn expect_elapsed(start: MonotonicTime, least: Duration, most: Duration) {
  elapsed = Clock.monotonic() - start
  if not (least <= elapsed <= most) { panic("it took {elapsed}, and not {least} to {most}") }
}

fn check_busy(port: net.Port) {
  var client = connect(port), other = connect(port)
  start = Clock.monotonic()
  client.socket.add("TRACE n2:/a\nWHO 1\nUNSLAVE n2:/a\n")
  client.expect_line("OK shared=0 master=2")
  expect_elapsed(start, 0s, 2s)
  tasks.limit_waits(7s, () => client.expect_line("ERR busy"))
  expect_elapsed(start, 5s, 7s)
  client.expect_end()
  other.ask("TRACE n2:/a", "OK shared=0 master=2")
}

// Sends a listing with an UNSLAVE behind it, and hangs up later without reading.
fn give_up_after(port: net.Port, patience: Duration) {
  client = connect(port)
  client.socket.add("WHO 1\nUNSLAVE n2:/a\n")
  _ = tasks.sleep(patience)
  Net.close(client.socket)
}

// The later checks show that the first UNSLAVE doesn't undo this SLAVE.
fn resend_and_use_mount_again(port: net.Port) {
  give_up_after(port, 10s)
  var agent = connect(port)
  agent.ask("UNSLAVE n2:/a", "OK 2 0")
  agent.ask("CREATE logs", "OK 3")
  agent.ask("SLAVE logs n2:/a", "OK 3")
  agent.ask("FREE logs", "OK 3 1")
}

fn check_retries(port: net.Port) {
  for _ in 0..max_connections { connect(port).socket.add("WHO 1\n") }
  tasks.limit_waits(10s, () => {
    var agent = connect(port)
    agent.ask("CREATE b", "OK 4")
  })
}

fn main() {
  if skip_without_enough_files() { return }

  port = given_port()
  server = start_server(port)
  var agent = connect(port), half_closed = connect(port)
  create_full_group(port)
  agent.ask("CREATE web", "OK 2")
  agent.ask("SLAVE web n2:/a", "OK 2")

  with_slow_readers(port, () => {
    check_busy(port)
    resend_and_use_mount_again(port)
    check_retries(port)
    _ = tasks.sleep(10s)
    half_closed.socket.add("WHO 1\nTRACE n2:/a\n")
    Net.shutdown(half_closed.socket)
    _ = tasks.sleep(2s)
  })

  half_closed.expect_line(slaves_head)
  expect_slaves(edit half_closed)
  half_closed.expect_line("OK shared=0 master=3")
  half_closed.expect_end()
  agent.ask("CREATE new", "OK 5")

  // There's room now, so this client leaves partway through its listing.
  give_up_after(port, 3s)
  _ = tasks.sleep(1s)
  agent.ask("TRACE n2:/a", "OK shared=0 master=3")
  stop_server(server)
}
