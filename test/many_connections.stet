// Opens as many connections as the built server serves at once, and then one more. This runs in an
// empty folder, with the program's path in PROGRAM and a free port in PORT.
import exec
import net
import settings
import streams
import tasks
import ./driver { max_connections, skip_without_enough_files }

fn has_reply(socket: net.Conn, timeout: Duration) -> Bool {
  var lines = streams.LineReader.new(1_024)
  has_line = tasks.limit_waits(timeout, () => socket.next_line(edit lines) catch _ { false })
  has_line and lines.line() == "OK shared=0 master=0"
}

fn connect_and_ask(port: net.Port) -> net.Conn {
  socket = net.connect("127.0.0.1", port)
  socket.add("TRACE mount\n")
  socket
}

fn main() {
  if skip_without_enough_files() { return }

  port = settings.port("PORT") else panic("PORT isn't set")
  program = Env.get("PROGRAM") else panic("PROGRAM isn't set")
  command = exec.any_program(program, ["--listen", "127.0.0.1:{port}"])
  :started(server) = exec.start(command, exec.Start { output: :pipe, error: :inherit })
    else panic("the server didn't start")
  if Exec.stream(server, :output)?.next() is none { panic("the server didn't start") }

  var sockets = List<net.Conn>()
  while sockets.size < max_connections {
    batch = List.filled_by(100, _ => connect_and_ask(port))
    if not batch.all(socket => has_reply(socket, 30s)) { panic("a connection wasn't served") }
    sockets.append(batch)
  }

  extra = connect_and_ask(port)
  if has_reply(extra, 1s) { panic("a connection over the limit was served") }
  _ = sockets.pop()
  if not has_reply(extra, 30s) { panic("a connection that waited wasn't served") }

  sockets.clear()
  if exec.stop(server, :term, 60s) is not :exited(0) { panic("the server didn't stop cleanly") }
}
