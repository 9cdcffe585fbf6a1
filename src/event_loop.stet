// Serves every connection in one loop. Each round reads what has arrived, and submits the requests
// as one batch, so that they share a wait for the disk.
//
// Sessions take turns, a request at a time. A connection isn't read while it has lines to run, and
// gets no turn while it has a backlog of replies, so a client that's fast to write or slow to read
// only holds itself up.
//
// The exception is a listing, which is a reply that lists mounts or machines, and can take 52 MB.
// Its size is found before its request runs, and the request waits until budget.stet finds room for
// it. That wait is limited, since a client that has given up looks just like one that has only
// finished sending.
import conns { Conns }
import net
import tasks
import ./backlog { Backlog }
import ./budget { Budget, Quota }
import ./engine { Reply, Request }
import ./protocol
import ./ration
import ./session { ConnectionId, Session }

const limits: conns.Limits = conns.Limits {
  max_unsent_bytes: backlog.buffer_size,
  max_connections: 10_000,
  idle_timeout: 10m,
  write_timeout: 30s,
}

const max_wait_for_room = 5s
const shutdown_timeout = 4s
const max_batch_size = 1_024
const max_accepts_per_round = 64

type Server {
  budget: Budget,
  connections: Conns<ConnectionId> = Conns<ConnectionId>.new(limits),
  sessions: Map<ConnectionId, Session> = Map(),  // A connection has none once it's closing.
  backlogs: Map<ConnectionId, Backlog> = Map(),  // Most connections have none.
  last_id: ConnectionId = 0,

  // A session that's in line is in just one of these, which keeps its requests in order.
  turns: Deque<ConnectionId> = Deque(),
  waiting: List<ConnectionId> = [],  // Their listings didn't fit in the last batch.
  was_busy: Bool = false,  // Whether that had any requests. If not, only an event can make room.
}

// The work of one round.
type Batch {
  quota: Quota,
  had_turn: Set<ConnectionId> = Set(),
  requests: List<Request> = [],
  senders: List<ConnectionId> = [],  // Who sent each request.
  // Who to close after the replies, with a last message.
  goodbyes: List<(ConnectionId, Text)> = [],
}

// Serves until this task is canceled, and then shuts down. `measure` and `submit` have to do
// what `engine.listing_size` and `engine.submit` do.
pub fn serve(
  listener: net.Conn,
  measure: fn(Request) -> Size?,
  submit: fn(take List<Request>) -> List<Reply>,
  budget: Budget = Budget {},
) {
  var server = Server { budget }
  while not tasks.is_canceled() { server.run_round([listener.id()], measure, submit) }

  Net.close(listener)
  tasks.uncanceled(shutdown_timeout, () => server.drain(measure, submit))
}

// Answers the requests that have been read, and closes each connection after its last reply.
fn Server.drain(
  edit self,
  measure: fn(Request) -> Size?,
  submit: fn(take List<Request>) -> List<Reply>,
) {
  for id in @sessions.keys() { @end_input(id) }
  while not @connections.is_empty() and not tasks.is_canceled() { @run_round([], measure, submit) }
}

fn Server.run_round(
  edit self,
  listeners: [net.ConnId],
  measure: fn(Request) -> Size?,
  submit: fn(take List<Request>) -> List<Reply>,
) {
  // A wait accepts one connection, and a round is slow while thousands of listings are waiting. So
  // with one wait a round, a new agent would queue for many seconds behind other clients' retries.
  for accepted in 0..max_accepts_per_round {
    timeout = if accepted == 0 { @time_until_work() } else { 0s }
    has_accepted = @handle_events(listeners, timeout)
    if not has_accepted { break }
  }

  Batch { requests, senders, goodbyes, .. } = @take_batch(measure)
  @was_busy = not requests.is_empty()
  if @was_busy {
    for index, reply in take submit(requests) { @send(senders[index], protocol.format(reply)) }
  }

  for (id, goodbye) in goodbyes {
    @send(id, goodbye)
    @close_if_finished(id)
  }
}

// Returns how long the loop may wait for an event.
fn Server.time_until_work(self) -> Duration {
  if not @turns.is_empty() or (@was_busy and not @waiting.is_empty()) { return 0s }
  deadline =
    @waiting.filter_map(id => @sessions.get(id)?.postponed?.deadline).min() else return forever
  max(deadline - Clock.monotonic(), 0s)
}

// Waits for events, and returns whether any of them was a new connection.
fn Server.handle_events(edit self, listeners: [net.ConnId], timeout: Duration) -> Bool {
  max_bytes = @budget.bytes_to_read(@total_input())
  tasks.limit_waits(timeout, () => ration.wait_and_accept(edit @connections, listeners, max_bytes))

  var has_accepted = false
  while @connections.next() is some(event) {
    if event is :accepted(_, _) { has_accepted = true }
    @handle(event)
  }

  has_accepted
}

fn Server.total_input(self) -> Int {
  var total = 0
  for _, session in @sessions { total += session.size() }
  total
}

fn Server.handle(edit self, take event: conns.Event<ConnectionId>) {
  match take event {
    :accepted(socket, _) => {
      @last_id += 1
      session = Session.new(socket.id())
      if @connections.add(@last_id, socket) { @sessions[@last_id] = session }
    }
    :data(id, bytes) => if edit @sessions.get(id) is some(session) {
      session.receive(bytes)
      @connections.pause(id, true)
      @put_in_line(id)
    }
    :read_closed(id) => @end_input(id)
    :writable(id) => {
      @flush(id)
      @put_in_line(id)
      @close_if_finished(id)
    }
    :closed(id, _) => {
      _ = @sessions.swap_remove(id)
      @backlogs.swap_remove(id)
    }
  }
}

fn Server.end_input(edit self, id: ConnectionId) {
  edit session = @sessions.get(id) else return
  session.end_input()
  @put_in_line(id)
}

// ## Taking turns

fn Server.put_in_line(edit self, id: ConnectionId) {
  edit session = @sessions.get(id) else return
  if session.is_in_line { return }
  session.is_in_line = true
  @turns.push_back(id)
}

fn Server.total_backlog(self) -> Int {
  var total = 0
  for id, backlog in @backlogs { total += backlog.size() + @connections.unsent_bytes(id) }
  total
}

fn Server.take_batch(edit self, measure: fn(Request) -> Size?) -> Batch {
  var batch = Batch { quota: @budget.quota(@total_backlog()) }
  while @waiting.pop() is some(id) { @turns.push_front(id) }

  var resting = List<ConnectionId>()
  while batch.requests.size < max_batch_size and @turns.pop_front() is some(id) {
    // A client that has gone may be resending its lines, so running them could undo newer ones. No
    // reply is written while a batch is taken, so it's enough to ask at its first turn.
    is_first_turn = batch.had_turn.add(id)
    if is_first_turn and @has_gone(id) {
      @abort_session(id)
    } else if is_first_turn or batch.quota.allows_another_turn(id) {
      @take_turn(id, measure, edit batch)
    } else {
      resting.push(id)
    }
  }

  for id in resting { @turns.push_back(id) }
  batch
}

// Whether a reply to the client has failed, or would. No event says so while its connection isn't
// being read.
fn Server.has_gone(edit self, id: ConnectionId) -> Bool {
  session = @sessions.get(id) else return false

  // Sending nothing is how to ask `conns` whether an earlier write has failed.
  has_failed_write = @connections.send(id, "") is :closed
  has_failed_write or Net.peek(session.socket) is :broken
}

fn Server.take_turn(edit self, id: ConnectionId, measure: fn(Request) -> Size?, edit batch: Batch) {
  edit session = @sessions.get(id) else return  // It was closed while it was in line.
  if @backlogs.has(id) {
    session.is_in_line = false  // The :writable event will put it back.
    return
  }

  match session.next() {
    :request(request, deadline) => match measure(request) {
      some(names) => @offer_listing(id, request, names, deadline, edit batch)
      none => @admit(id, request, edit batch)
    }
    :incomplete => {
      session.is_in_line = false
      @connections.pause(id, false)
    }
    // The client may be speaking another protocol, so its later lines mustn't run.
    :invalid => @end_session(id, protocol.syntax_error, edit batch)
    :ended => @end_session(id, "", edit batch)
  }
}

// Admits a listing of this many names if there's room. Otherwise it waits until its deadline, which
// is set the first time.
fn Server.offer_listing(
  edit self,
  id: ConnectionId,
  take request: Request,
  names: Size,
  earlier_deadline: MonotonicTime?,
  edit batch: Batch,
) {
  now = Clock.monotonic()
  deadline = earlier_deadline else (now + max_wait_for_room)
  if names > 0 and now >= deadline {
    @end_session(id, protocol.busy_error, edit batch)
  } else if batch.quota.reserve(id, names, others_are_waiting: not @waiting.is_empty()) {
    @admit(id, request, edit batch)
  } else {
    edit session = @sessions.get(id) else panic("only a session can have a turn")
    session.postpone(request, deadline)
    @waiting.push(id)
  }
}

fn Server.admit(edit self, id: ConnectionId, take request: Request, edit batch: Batch) {
  if engine.may_lengthen_listings(request) { batch.quota.expect_added_name() }
  batch.requests.push(request)
  batch.senders.push(id)
  @turns.push_back(id)
}

fn Server.end_session(edit self, id: ConnectionId, goodbye: Str, edit batch: Batch) {
  _ = @sessions.swap_remove(id)
  @connections.pause(id, false)  // What it still sends is dropped, so that it gets to read.
  batch.goodbyes.push((id, goodbye))
}

fn Server.abort_session(edit self, id: ConnectionId) {
  _ = @sessions.swap_remove(id)
  @connections.abort(id)
}

// ## Replying

fn Server.send(edit self, id: ConnectionId, take text: Text) {
  @backlogs.get_or_insert(id, Backlog.new()).add(text)
  @flush(id)
}

fn Server.flush(edit self, id: ConnectionId) {
  edit backlog = @backlogs.get(id) else return
  if backlog.flush(edit @connections, id) { @backlogs.swap_remove(id) }
}

fn Server.close_if_finished(edit self, id: ConnectionId) {
  if not @sessions.has(id) and not @backlogs.has(id) { @connections.close(id) }
}
