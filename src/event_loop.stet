// Serves every connection in one loop. Each round reads what has arrived, and submits the requests
// as one batch, so that they share a wait for the disk.
//
// Sessions take turns, a request at a time. A connection isn't read while it has lines to run, and
// gets no turn while it has a backlog of replies, so a client that's fast to write or slow to read
// only holds itself up.
//
// The exception is a listing, which is a reply that lists mounts or machines, and can take 52 MB.
// Its size is found before its request runs, and the request waits until there's room for it. A
// machine that's listed counts as a mount. That wait is limited, since a client that has given up
// looks just like one that has only finished sending.
import conns { Conns }
import net
import tasks
import server/config
import ./backlog { Backlog }
import ./engine { Reply, Request }
import ./protocol
import ./ration
import ./session { ConnectionId, Session }
import ./terms { max_mounts_per_number }

const limits: conns.Limits = conns.Limits {
  max_unsent_bytes: backlog.buffer_size,
  max_connections: 10_000,
  idle_timeout: 10m,
  write_timeout: 30s,
}

const max_wait_for_room = 5s
const shutdown_timeout = 4s
const max_batch_size = 1_024
const max_accepts_per_round = 64

// How many bytes all the connections together may hold. Tests use less.
pub data Budget {
  requests: Size = 16 << 20,  // Beyond this, each connection only reads a little at a time.
  // Listings only get half of this if memory is short, which still has room for the longest. Once
  // other replies have taken an eighth more, each session gets just one turn in a batch.
  replies: Size = 128 << 20,
}

// A listing of up to this many mounts takes little room, and may pass others that are waiting.
const short_listing = 100

// A session that has listed this many mounts gets no more turns in that batch, so that a client
// that doesn't read can't take all the room.
const max_listed_per_session = 1_000

type Server {
  budget: Budget,
  connections: Conns<ConnectionId> = Conns<ConnectionId>.new(limits),
  sessions: Map<ConnectionId, Session> = Map(),  // A connection has none once it's closing.
  backlogs: Map<ConnectionId, Backlog> = Map(),  // Most connections have none.
  last_id: ConnectionId = 0,

  // A session that's in line is in just one of these, which keeps its requests in order.
  turns: Deque<ConnectionId> = Deque(),
  waiting: List<ConnectionId> = [],  // Their listings didn't fit in the last batch.
  was_busy: Bool = false,  // Whether that had any requests. If not, only an event can make room.
}

// The work of one round.
type Batch {
  room: Int,              // How many more mounts its replies may list.
  added_mounts: Int = 0,  // How much longer its requests may have made any listing.
  // How many mounts each session that has had a turn has asked for.
  listed: Map<ConnectionId, Int> = Map(),
  requests: List<Request> = [],
  senders: List<ConnectionId> = [],  // Who sent each request.
  // Who to close after the replies, with a last message.
  goodbyes: List<(ConnectionId, Text)> = [],
}

// Serves until this task is canceled, and then shuts down. `measure` and `submit` have to do
// what `engine.listing_size` and `engine.submit` do.
pub fn serve(
  listener: net.Conn,
  measure: fn(Request) -> Size?,
  submit: fn(take List<Request>) -> List<Reply>,
  budget: Budget = Budget {},
) {
  var server = Server { budget }
  while not tasks.is_canceled() { server.run_round([listener.id()], measure, submit) }

  Net.close(listener)
  tasks.uncanceled(shutdown_timeout, () => server.drain(measure, submit))
}

// Answers the requests that have been read, and closes each connection after its last reply.
fn Server.drain(
  edit self,
  measure: fn(Request) -> Size?,
  submit: fn(take List<Request>) -> List<Reply>,
) {
  for id in @sessions.keys() { @end_input(id) }
  while not @connections.is_empty() and not tasks.is_canceled() { @run_round([], measure, submit) }
}

fn Server.run_round(
  edit self,
  listeners: [net.ConnId],
  measure: fn(Request) -> Size?,
  submit: fn(take List<Request>) -> List<Reply>,
) {
  // A wait accepts one connection, and a round is slow while thousands of listings are waiting. So
  // with one wait a round, a new agent would queue for many seconds behind other clients' retries.
  for accepted in 0..max_accepts_per_round {
    last_id = @last_id
    @handle_events(listeners, timeout: if accepted == 0 { @time_until_work() } else { 0s })
    if @last_id == last_id { break }
  }

  Batch { requests, senders, goodbyes, .. } = @take_batch(measure)
  @was_busy = not requests.is_empty()
  if @was_busy {
    for index, reply in take submit(requests) { @send(senders[index], protocol.format(reply)) }
  }

  for (id, goodbye) in goodbyes {
    @send(id, goodbye)
    @close_if_finished(id)
  }
}

// Returns how long the loop may wait for an event.
fn Server.time_until_work(self) -> Duration {
  if not @turns.is_empty() or (@was_busy and not @waiting.is_empty()) { return 0s }
  deadline =
    @waiting.filter_map(id => @sessions.get(id)?.postponed?.deadline).min() else return forever
  max(deadline - Clock.monotonic(), 0s)
}

fn Server.handle_events(edit self, listeners: [net.ConnId], timeout: Duration) {
  var room: Int = @budget.requests
  for _, session in @sessions { room -= session.size() }
  tasks.limit_waits(timeout, () => ration.wait_and_accept(edit @connections, listeners, room))
  while @connections.next() is some(event) { @handle(event) }
}

fn Server.handle(edit self, take event: conns.Event<ConnectionId>) {
  match take event {
    :accepted(socket, _) => {
      @last_id += 1
      session = Session.new(socket.id())
      if @connections.add(@last_id, socket) { @sessions[@last_id] = session }
    }
    :data(id, bytes) => if edit @sessions.get(id) is some(session) {
      session.receive(bytes)
      @connections.pause(id, true)
      @put_in_line(id)
    }
    :read_closed(id) => @end_input(id)
    :writable(id) => {
      @flush(id)
      @put_in_line(id)
      @close_if_finished(id)
    }
    :closed(id, _) => {
      _ = @sessions.swap_remove(id)
      @backlogs.swap_remove(id)
    }
  }
}

fn Server.end_input(edit self, id: ConnectionId) {
  edit session = @sessions.get(id) else return
  session.end_input()
  @put_in_line(id)
}

// ## Taking turns

fn Server.put_in_line(edit self, id: ConnectionId) {
  edit session = @sessions.get(id) else return
  if session.is_in_line { return }
  session.is_in_line = true
  @turns.push_back(id)
}

fn Server.total_backlog(self) -> Int {
  var total = 0
  for id, backlog in @backlogs { total += backlog.size() + @connections.unsent_bytes(id) }
  total
}

// Returns how many mounts the next batch may list. With no backlogs, any one listing fits.
fn Server.room_for_listings(self, backlogged: Int) -> Int {
  has_memory = config.has_memory_for_growth(max(@budget.replies - backlogged, 0))
  limit = if has_memory { @budget.replies } else { @budget.replies / 2 }
  ((limit - backlogged) / protocol.max_listed_size).clamp(0, max_mounts_per_number)
}

fn Server.take_batch(edit self, measure: fn(Request) -> Size?) -> Batch {
  backlogged = @total_backlog()
  is_over_budget = backlogged > @budget.replies + @budget.replies / 8
  var batch = Batch { room: @room_for_listings(backlogged) }
  while @waiting.pop() is some(id) { @turns.push_front(id) }

  var resting = List<ConnectionId>()
  while batch.requests.size < max_batch_size and @turns.pop_front() is some(id) {
    if batch.listed.get(id) is some(listed)
        and (is_over_budget or listed >= max_listed_per_session) {
      resting.push(id)
    } else {
      @take_turn(id, measure, edit batch)
    }
  }

  for id in resting { @turns.push_back(id) }
  batch
}

fn Server.take_turn(edit self, id: ConnectionId, measure: fn(Request) -> Size?, edit batch: Batch) {
  edit session = @sessions.get(id) else return  // It was closed while it was in line.

  // A client that has gone may be resending these lines, so running them could undo newer ones.
  // No reply is written while a batch is taken, so it's enough to ask at its first turn.
  if not batch.listed.has(id) {
    if has_gone(edit @connections, id, session.socket) {
      _ = @sessions.swap_remove(id)
      return @connections.abort(id)
    }

    batch.listed[id] = 0
  }

  if @backlogs.has(id) {
    session.is_in_line = false  // The :writable event will put it back.
    return
  }

  match session.next() {
    :request(request, first_deadline) => {
      size = measure(request) else return @admit(id, request, edit batch)
      now = Clock.monotonic()
      deadline = first_deadline else (now + max_wait_for_room)
      if size > 0 and now >= deadline {
        @end_session(id, protocol.busy_error, edit batch)
      } else if batch.reserve_room(id, size, others_are_waiting: not @waiting.is_empty()) {
        @admit(id, request, edit batch)
      } else {
        session.postpone(request, deadline)
        @waiting.push(id)
      }
    }
    :incomplete => {
      session.is_in_line = false
      @connections.pause(id, false)
    }
    // The client may be speaking another protocol, so its later lines mustn't run.
    :invalid => @end_session(id, protocol.syntax_error, edit batch)
    :ended => @end_session(id, "", edit batch)
  }
}

// Whether a reply has failed, or would. No event says so while the connection isn't being read.
fn has_gone(edit connections: Conns<ConnectionId>, id: ConnectionId, socket: net.ConnId) -> Bool {
  connections.send(id, "") is :closed or Net.peek(socket) is :broken
}

// Returns false if a listing of this size has to wait. An empty one always fits as a batch begins.
fn Batch.reserve_room(edit self, id: ConnectionId, size: Size, others_are_waiting: Bool) -> Bool {
  largest_size = min(size + @added_mounts, max_mounts_per_number)
  if largest_size > @room or (others_are_waiting and size > short_listing) { return false }
  @room -= largest_size
  @listed.get_or_insert(id, 0) += size
  true
}

fn Server.admit(edit self, id: ConnectionId, take request: Request, edit batch: Batch) {
  if engine.adds_mount(request) { batch.added_mounts += 1 }
  batch.requests.push(request)
  batch.senders.push(id)
  @turns.push_back(id)
}

fn Server.end_session(edit self, id: ConnectionId, goodbye: Str, edit batch: Batch) {
  _ = @sessions.swap_remove(id)
  @connections.pause(id, false)  // What it still sends is dropped, so that it gets to read.
  batch.goodbyes.push((id, goodbye))
}

// ## Replying

fn Server.send(edit self, id: ConnectionId, take text: Text) {
  @backlogs.get_or_insert(id, Backlog.new()).add(text)
  @flush(id)
}

fn Server.flush(edit self, id: ConnectionId) {
  edit backlog = @backlogs.get(id) else return
  if backlog.flush(edit @connections, id) { @backlogs.swap_remove(id) }
}

fn Server.close_if_finished(edit self, id: ConnectionId) {
  if not @sessions.has(id) and not @backlogs.has(id) { @connections.close(id) }
}
