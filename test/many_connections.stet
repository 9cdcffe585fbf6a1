// Opens as many connections as the built server serves at once, and then one more.
import net
import streams
import tasks
import ./driver {
  given_port, max_connections, skip_without_enough_files, start_server, stop_server,
}

fn has_reply(socket: net.Conn, timeout: Duration) -> Bool {
  var lines = streams.LineReader.new(1_024)
  has_line = tasks.limit_waits(timeout, () => socket.next_line(edit lines) catch _ { false })
  has_line and lines.line() == "OK shared=0 master=0"
}

fn connect_and_ask(port: net.Port) -> net.Conn {
  socket = net.connect("127.0.0.1", port)
  socket.add("TRACE mount\n")
  socket
}

fn main() {
  if skip_without_enough_files() { return }

  port = given_port()
  server = start_server(port)

  var sockets = List<net.Conn>()
  while sockets.size < max_connections {
    batch = List.filled_by(100, _ => connect_and_ask(port))
    if not batch.all(socket => has_reply(socket, 30s)) { panic("a connection wasn't served") }
    sockets.append(batch)
  }

  extra = connect_and_ask(port)
  if has_reply(extra, 1s) { panic("a connection over the limit was served") }
  _ = sockets.pop()
  if not has_reply(extra, 30s) { panic("a connection that waited wasn't served") }

  sockets.clear()
  stop_server(server)
}
