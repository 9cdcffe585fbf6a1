// Starts the built server and talks to it, for the scripts in this folder. Each of those runs in an
// empty folder, with the program's path in PROGRAM and a free port in PORT.
import exec
import io
import net
import settings
import streams

pub const max_connections = 10_000
pub const max_mounts = 100_000
pub const max_name_size = 255

// How many requests a client sends before it reads their replies.
pub const chunk_size = 1_000

pub fn given_port() -> net.Port { settings.port("PORT") else panic("PORT isn't set") }

pub data Client { socket: net.Conn, lines: streams.LineReader = streams.LineReader.new(1_024) }

pub fn connect(port: net.Port) -> Client { Client { socket: net.connect("127.0.0.1", port) } }

pub fn Client.read_line(edit self) -> Text {
  if not @socket.next_line(edit @lines) { panic("the server closed the connection") }
  @lines.line().utf8_lossy()
}

pub fn Client.expect_line(edit self, expected: Str) {
  line = @read_line()
  if line != expected { panic("expected {expected}, but got {line}") }
}

pub fn Client.expect_end(edit self) {
  if @socket.next_line(edit @lines) {
    panic("expected no more, but got {@lines.line().utf8_lossy()}")
  }
}

pub fn Client.ask(edit self, request: Str, expected: Str) {
  @socket.add("{request}\n")
  @expect_line(expected)
}

// Sends the requests a chunk at a time, and passes each one's index and reply to `is_right`.
pub fn Client.ask_all(edit self, requests: [Text], is_right: fn(Int, Str) -> Bool) {
  for first in 0..requests.size by chunk_size {
    chunk = requests[first..].first_items(chunk_size)
    @socket.add("{chunk.join("\n")}\n")
    for i, request in chunk {
      reply = @read_line()
      if not is_right(first + i, reply) { panic("{request} got {reply}") }
    }
  }
}

// Sends a request for each index below `count`. They all have to get the same reply.
pub fn Client.ask_for_each(edit self, count: Size, request: fn(Int) -> Text, expected: Str) {
  @ask_all(List.filled_by(count, i => request(i)), (_, reply) => reply == expected)
}

// Every mount's name sorts before the last word, so this lists none.
pub fn Client.stamp_of(edit self, machine: Str, mount_count: Int) -> Text {
  @socket.add("MOUNTS {machine} {machine};\n")
  line = @read_line()
  line.strip_prefix("OK mounts={mount_count} stamp=")?.strip_suffix(" listed=0")
    else panic("expected {mount_count} mounts, but got {line}")
}

// The names sort in the order of their indexes.
pub fn long_name(index: Int) -> Text { index.zero_pad(max_name_size) }

// Returns true, and marks the script as skipped, if this machine can't open that many connections.
pub fn skip_without_enough_files() -> Bool {
  limit = exec.output(exec.any_program("sh", ["-c", "ulimit -Hn"])).trim()
  if limit == "unlimited" or (limit.to_int() is some(files) and files >= max_connections + 100) {
    return false
  }

  skip_file = settings.text("SKIP_FILE") else panic("SKIP_FILE isn't set")
  io.save("{skip_file}", "this machine doesn't allow enough open files")
  true
}

// With no folder, the server uses its default, which is data.
pub fn server_command(port: net.Port, folder: Path? = none) -> exec.Command {
  program = Env.get("PROGRAM") else panic("PROGRAM isn't set")
  match folder {
    some(path) => exec.any_program(program, ["--listen", "127.0.0.1:{port}", "--data", "{path}"])
    none => exec.any_program(program, ["--listen", "127.0.0.1:{port}"])
  }
}

// Returns once the server is listening.
pub fn start_server(
  port: net.Port,
  memory_limit: Literal = "4G",
  folder: Path? = none,
) -> exec.Child {
  command = server_command(port, folder)
  memory = exec.EnvVar { name: "STET_MEMORY", value: "{memory_limit}" }
  options = exec.Start { output: :pipe, error: :inherit, settings: [memory] }
  :started(server) = exec.start(command, options) else panic("the server didn't start")
  if Exec.stream(server, :output)?.next() is none { panic("the server didn't start") }
  server
}

// Fails if the server's resident memory has ever passed the limit.
pub fn expect_peak_within(server: exec.Child, max_megabytes: Int) {
  status = io.read("/proc/{Exec.pid(server)}/status").utf8_lossy()
  kilobytes = status.cut_text("VmHWM:").1?.words().first()?.to_int() else panic("there's no peak")
  if kilobytes > max_megabytes << 10 { panic("the server took {kilobytes >> 10} MB") }
}

pub fn kill_server(server: exec.Child) { _ = exec.stop(server, :kill, 10s) }

pub fn stop_server(server: exec.Child) {
  if exec.stop(server, :term, 60s) is not :exited(0) { panic("the server didn't stop cleanly") }
}
