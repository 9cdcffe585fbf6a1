// Clients ask for listings while there's little room for them, and some give up. They use the real
// event loop, with a small budget and a stand-in for the engine that notes when each request runs.
import fake_net
import net
import streams
import tasks
import ../budget { Budget }
import ../engine { Reply, Request }
import ../terms { Name }
import ./harness { connect, with_loop }

const max_wait = 5s
const disk_time = 20ms
const slack = 500ms  // for the network and the disk

// One huge listing that is left unread keeps a long one waiting, and leaves room for a medium one.
const small_budget: Budget = Budget { reply_bytes: 1 << 20 }

// What a line asks for. A long or huge reply is more than the network and a write buffer hold.
table Line | members: Size {
  unslave  | 0
  empty    | 0
  short    | 3
  medium   | 150
  long     | 1_200
  huge     | 2_000
}

// The name that it gives says who sent it, and what it lists.
fn Line.request(self, client: Str) -> Text {
  "{if self is :unslave { "UNSLAVE" } else { "FREE" }} {client}/{@name}\n"
}

fn members_of(group: Name) -> Size {
  Line.from_name(group.cut('/').1 else "")?.members else panic("the name ends in a Line's")
}

fn listing_size(request: Request) -> Size? {
  if request is :execute(:free(group)) { members_of(group) } else { none }
}

shared port Journal = Runs { note, times_of }

type Runs { times: Map<Text, List<MonotonicTime>> = Map() }

fn Runs.note(edit self, client: Str, now: MonotonicTime) {
  @times.get_or_insert(client, []).push(now)
}

// When each of the client's requests ran.
fn Runs.times_of(self, client: Str) -> List<MonotonicTime> { @times.get(client) else [] }

fn run(request: Request) -> Reply {
  :execute(:free(name) | :unslave(name)) = request else panic("the tests send no other request")
  Journal.note(name.cut('/').0, Clock.monotonic())
  if members_of(name) == 0 { return :answered(:held_by(1, 0)) }
  member = Name.of("m".repeat(255)) else panic("that's a name")
  :refused(:has_members(List.filled_by(members_of(name), _ => member)))
}

// A batch's requests all run at the same time, and no two batches do.
fn submit(requests: [Request]) -> List<Reply> {
  replies = requests.map(request => run(request))
  _ = tasks.sleep(disk_time)
  replies
}

// A write to a client that has closed makes it reset the connection. Linux's `peek` reports that,
// and fake_net's doesn't, so this adds it.
type WithResets {}

WithResets is Net {
  forward listen,
    listen_as,
    accept,
    connect,
    connect_public,
    read,
    write,
    write_pieces,
    write_counted,
    read_some,
    wait_for_any,
    wait_for_close,
    bytes_written,
    unacked_bytes,
    peer_key,
    cancel_on_close,
    shutdown,
    cancel_holder,
    close,
    reset_on_close,
    is_open,
    keep_open,
    attach_to_task

  fn write_some(self, socket: net.Conn, bytes: [u8]) -> Net.write_some {
    Resets.note_write(fake_net.connection_number(socket))
    Net.write_some(socket, bytes)
  }

  fn peek(self, socket: net.Conn) -> Net.peek {
    if Resets.is_reset(fake_net.connection_number(socket)) { :broken } else { Net.peek(socket) }
  }
}

shared port Resets = HangUps { note_close, note_write, is_reset }

type HangUps { closed: Set<Int> = Set(), reset: Set<Int> = Set() }

fn HangUps.note_close(edit self, connection: Int) { _ = @closed.add(connection) }

fn HangUps.note_write(edit self, connection: Int) {
  if @closed.has(connection) { _ = @reset.add(connection) }
}

fn HangUps.is_reset(self, connection: Int) -> Bool { @reset.has(connection) }

with fake_net, Journal = Runs {}, Resets = HangUps {}, Net = WithResets {}

fn hang_up(socket: net.Conn) {
  Resets.note_close(fake_net.connection_number(socket))
  Net.close(socket)
}

fn with_server<E>(work: fn() fails E) {
  with_loop(request => listing_size(request), requests => submit(requests), small_budget, work)
}

fn send(client: Str, lines: [Line]) -> net.Conn {
  socket = connect()
  socket.add(lines.map(line => line.request(client)).join(""))
  socket
}

type Tenths = Int where 0 <= it <= 80
type Lines = List<Line> where 1 <= it.size <= 4
type Manner = reads | finishes_sending_first | gives_up_after(Tenths)

data Client { delay: Tenths, lines: Lines, manner: Manner }

// Returns how long after the start it has hung up, if it's one that leaves its replies unread.
fn Client.stalls_until(self) -> Duration {
  if @manner is :gives_up_after(tenths) { 100ms * (@delay + tenths) } else { 0s }
}

// Each reply comes soon. It's only `ERR busy` for a listing that has waited its time, while someone
// may have been holding the room, and just the lines before that are run.
fn read_replies(client: Str, socket: net.Conn, lines: [Line], stalls_end: MonotonicTime) {
  var reader = streams.LineReader.new(1_024), answered = 0, since = Clock.monotonic()
  for line in lines {
    expect socket.next_line(edit reader)
    waited = Clock.monotonic() - since
    expect waited <= if line.members == 0 { slack } else { max_wait + slack }
    if reader.line() == "ERR busy" {
      expect waited >= max_wait - slack and Clock.monotonic() <= stalls_end + slack
      expect not socket.next_line(edit reader)
      break
    }

    expect reader.line()
      == if line.members == 0 { "OK 1 0" } else { "ERR has_members {line.members}" }
    for _ in 0..line.members { expect socket.next_line(edit reader) }
    answered += 1
    since = Clock.monotonic()
  }

  _ = tasks.sleep(20s)
  expect Journal.times_of(client).size == answered
}

// Once a client has waited as long as README.md says, nothing that it sent can undo what it does.
fn give_up(client: Str, socket: net.Conn, patience: Duration) {
  _ = tasks.sleep(patience)
  hang_up(socket)
  closed = Clock.monotonic()
  _ = tasks.sleep(20s)
  expect Journal.times_of(client).all(time => time <= closed + max_wait + slack)
}

fn run_client(name: Str, client: Client, stalls_end: MonotonicTime) {
  _ = tasks.sleep(100ms * client.delay)
  socket = send(name, client.lines)
  if client.manner is :finishes_sending_first { Net.shutdown(socket) }
  match client.manner {
    :reads | :finishes_sending_first => read_replies(name, socket, client.lines, stalls_end)
    :gives_up_after(tenths) => give_up(name, socket, 100ms * tenths)
  }
}

type StallSeconds = Int where 0 <= it <= 25

test "a request runs soon or never, whoever holds the room and whoever gives up" (
  stall_seconds: StallSeconds,
  clients: [Client; 3],
) {
  with_server(() => {
    stall = 1s * stall_seconds
    stalls_end =
      Clock.monotonic() + max(stall, clients.map(each => each.stalls_until()).max() else 0s)
    _ = tasks.all(
      () => give_up("operator", send("operator", [:huge]), stall),
      () => tasks.each_index(clients.size, i => run_client("c{i}", clients[i], stalls_end)),
    )
  })
}

test "clients that give up on their listings don't keep their connections" (bursts: [Lines; 3]) {
  with_server(() => {
    operator = send("operator", [:huge])
    _ = tasks.sleep(1s)
    for lines in bursts { hang_up(send("retry", lines)) }
    _ = tasks.sleep(max_wait + slack)
    expect Network.open(Int(fake_net.Side.server)) == 1
    hang_up(operator)
  })
}

type Flood = List<(Line, Repeats)> where 1 <= it.size <= 3
type Millis = Int where 0 <= it <= 200

// The longer runs of commands take several batches.
table Repeats | count: Int {
  once        | 1
  dozens      | 30
  thousands   | 2_500
}

// The server only learns that a client has gone from a reply that bounces, so it may run one more
// batch of that client's lines. A long reply is never all sent, so no line behind that may run.
test "a client that has hung up has no lines run once a reply to it has bounced" (
  flood: Flood,
  patience: Millis,
) {
  Network.set_faults(fake_net.Faults { ..fake_net.no_faults, buffer_bytes: 128 << 10 })
  with_server(() => {
    lines = flood.flat_map(((line, repeats)) => List.filled(repeats.count, line))
    socket = send("gone", lines)
    _ = tasks.sleep(1ms * patience)
    hang_up(socket)
    closed = Clock.monotonic()
    _ = tasks.sleep(20s)

    times = Journal.times_of("gone")
    expect Set.of(times.filter(time => time > closed)).size <= 1
    if lines.find_where(line => line is :long | :huge) is some(at) { expect times.size <= at + 1 }
  })
}
