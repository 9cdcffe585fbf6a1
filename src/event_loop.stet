// Serves every connection in one loop. Each round reads what has arrived, and submits the requests
// as one batch, so that they share a wait for the disk.
//
// Sessions take turns, a request at a time. A connection isn't read while it has lines to run, and
// gets no turn while it has a backlog of replies, so a client that's fast to write or slow to read
// only holds itself up.
import conns { Conns }
import net
import tasks
import ./backlog { Backlog }
import ./engine { Reply, Request }
import ./protocol
import ./session { ConnectionId, Session }

const limits: conns.Limits = conns.Limits {
  max_unsent_bytes: backlog.buffer_size,
  max_connections: 10_000,
  idle_timeout: 10m,
  write_timeout: 30s,
}

const shutdown_timeout = 4s
const max_batch_size = 1_024

// A listing is a request whose reply may list mounts, which can take 50 MB. So a batch has only a
// few, and they wait while the backlogs are large.
const max_listings_per_batch = 4
const max_total_backlog = 128 << 20

type Server {
  connections: Conns<ConnectionId> = Conns<ConnectionId>.new(limits),
  sessions: Map<ConnectionId, Session> = Map(),  // A connection has none once it's closing.
  backlogs: Map<ConnectionId, Backlog> = Map(),  // Most connections have none.
  last_id: ConnectionId = 0,

  // A session that's in line is in just one of these, which keeps its requests in order.
  turns: Deque<ConnectionId> = Deque(),
  listings: Deque<(ConnectionId, Request)> = Deque(),
}

// The work of one round.
type Batch {
  requests: List<Request> = [],
  senders: List<ConnectionId> = [],  // Who sent each request.
  // Who to close after the replies, with a last message.
  goodbyes: List<(ConnectionId, Text)> = [],
}

// Serves until this task is canceled, and then shuts down. `submit` has to return a reply for each
// request, in order.
pub fn serve(listener: net.Conn, submit: fn(take List<Request>) -> List<Reply>) {
  var server = Server {}
  while not tasks.is_canceled() { server.run_round([listener.id()], submit) }

  Net.close(listener)
  tasks.uncanceled(shutdown_timeout, () => server.drain(submit))
}

// Answers the requests that have been read, and closes each connection after its last reply.
fn Server.drain(edit self, submit: fn(take List<Request>) -> List<Reply>) {
  for id in @sessions.keys() { @end_input(id) }
  while not @connections.is_empty() and not tasks.is_canceled() { @run_round([], submit) }
}

fn Server.run_round(
  edit self,
  listeners: [net.ConnId],
  submit: fn(take List<Request>) -> List<Reply>,
) {
  has_work = not @turns.is_empty() or (not @listings.is_empty() and @has_room_for_listings())
  tasks.limit_waits(
    if has_work { 0s } else { forever },
    () => @connections.wait_and_accept(listeners),
  )
  while @connections.next() is some(event) { @handle(event) }

  Batch { requests, senders, goodbyes } = @take_batch()
  if not requests.is_empty() {
    for index, reply in submit(requests) { @send(senders[index], protocol.format(reply)) }
  }

  for (id, goodbye) in goodbyes {
    @send(id, goodbye)
    @close_if_finished(id)
  }
}

fn Server.handle(edit self, take event: conns.Event<ConnectionId>) {
  match take event {
    :accepted(socket, _) => {
      @last_id += 1
      if @connections.add(@last_id, socket) { @sessions[@last_id] = Session.new() }
    }
    :data(id, bytes) => if edit @sessions.get(id) is some(session) {
      session.receive(bytes)
      @connections.pause(id, true)
      @put_in_line(id)
    }
    :read_closed(id) => @end_input(id)
    :writable(id) => {
      @flush(id)
      @put_in_line(id)
      @close_if_finished(id)
    }
    :closed(id, _) => {
      _ = @sessions.swap_remove(id)
      @backlogs.swap_remove(id)
    }
  }
}

fn Server.end_input(edit self, id: ConnectionId) {
  edit session = @sessions.get(id) else return
  session.end_input()
  @put_in_line(id)
}

// ## Taking turns

fn Server.put_in_line(edit self, id: ConnectionId) {
  edit session = @sessions.get(id) else return
  if session.is_in_line { return }
  session.is_in_line = true
  @turns.push_back(id)
}

fn Server.has_room_for_listings(self) -> Bool {
  var total = 0
  for _, backlog in @backlogs { total += backlog.size() }
  total < max_total_backlog
}

fn Server.take_batch(edit self) -> Batch {
  var batch = Batch {}
  var listings_left = if @has_room_for_listings() { max_listings_per_batch } else { 0 }
  while batch.requests.size < max_batch_size {
    if listings_left > 0 and @listings.pop_front() is some((id, request)) {
      listings_left -= 1
      @admit(id, request, edit batch)
    } else {
      @take_turn(@turns.pop_front() else break, edit batch)
    }
  }

  batch
}

fn Server.take_turn(edit self, id: ConnectionId, edit batch: Batch) {
  edit session = @sessions.get(id) else return  // It was closed while it was in line.
  if @backlogs.has(id) {
    session.is_in_line = false  // The :writable event will put it back.
    return
  }

  match session.next() {
    :request(request) if engine.is_listing(request) => @listings.push_back((id, request))
    :request(request) => @admit(id, request, edit batch)
    :incomplete => {
      session.is_in_line = false
      @connections.pause(id, false)
    }
    // The client may be speaking another protocol, so its later lines mustn't run.
    :invalid => @end_session(id, protocol.syntax_error, edit batch)
    :ended => @end_session(id, "", edit batch)
  }
}

fn Server.admit(edit self, id: ConnectionId, take request: Request, edit batch: Batch) {
  batch.requests.push(request)
  batch.senders.push(id)
  @turns.push_back(id)
}

fn Server.end_session(edit self, id: ConnectionId, goodbye: Str, edit batch: Batch) {
  _ = @sessions.swap_remove(id)
  @connections.pause(id, false)  // What it still sends is dropped, so that it gets to read.
  batch.goodbyes.push((id, goodbye))
}

// ## Replying

fn Server.send(edit self, id: ConnectionId, text: Str) {
  @backlogs.get_or_insert(id, Backlog.new()).add(text)
  @flush(id)
}

fn Server.flush(edit self, id: ConnectionId) {
  edit backlog = @backlogs.get(id) else return
  if backlog.flush(edit @connections, id) { @backlogs.swap_remove(id) }
}

fn Server.close_if_finished(edit self, id: ConnectionId) {
  if not @sessions.has(id) and not @backlogs.has(id) { @connections.close(id) }
}
