// Starts the built server and talks to it, for the scripts in this folder.
import exec
import net
import streams

pub const max_mounts = 100_000
pub const max_name_size = 255

pub data Client { socket: net.Conn, lines: streams.LineReader = streams.LineReader.new(1_024) }

pub fn connect(port: net.Port) -> Client { Client { socket: net.connect("127.0.0.1", port) } }

pub fn Client.read_line(edit self) -> Text {
  if not @socket.next_line(edit @lines) { panic("the server closed the connection") }
  @lines.line().utf8_lossy()
}

pub fn Client.expect_line(edit self, expected: Str) {
  line = @read_line()
  if line != expected { panic("expected {expected}, but got {line}") }
}

pub fn Client.ask(edit self, request: Str, expected: Str) {
  @socket.add("{request}\n")
  @expect_line(expected)
}

// Every mount's name sorts before the last word, so this lists none.
pub fn Client.stamp_of(edit self, machine: Str, mount_count: Int) -> Text {
  @socket.add("MOUNTS {machine} {machine};\n")
  line = @read_line()
  line.strip_prefix("OK mounts={mount_count} stamp=")?.strip_suffix(" listed=0")
    else panic("expected {mount_count} mounts, but got {line}")
}

pub fn start_server(port: net.Port, memory_limit: Literal = "4G") -> exec.Child {
  program = Env.get("PROGRAM") else panic("PROGRAM isn't set")
  command = exec.any_program(program, ["--listen", "127.0.0.1:{port}"])
  memory = exec.EnvVar { name: "STET_MEMORY", value: "{memory_limit}" }
  options = exec.Start { output: :pipe, error: :inherit, settings: [memory] }
  :started(server) = exec.start(command, options) else panic("the server didn't start")
  if Exec.stream(server, :output)?.next() is none { panic("the server didn't start") }
  server
}

pub fn stop_server(server: exec.Child) {
  if exec.stop(server, :term, 60s) is not :exited(0) { panic("the server didn't stop cleanly") }
}
