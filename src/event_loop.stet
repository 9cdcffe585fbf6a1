// Serves every connection in one loop. Each round reads what has arrived, and submits the requests
// as one batch, so that they share a wait for the disk.
import conns { Conns }
import net
import tasks
import ./engine { Reply, Request }
import ./protocol
import ./session { Session }

const limits: conns.Limits = conns.Limits {
  max_unsent_bytes: 1 << 20,
  max_connections: 10_000,
  idle_timeout: 10m,
  write_timeout: 30s,
}

type ConnectionId = distinct Int

type Server {
  connections: Conns<ConnectionId> = Conns<ConnectionId>.new(limits),
  sessions: Map<ConnectionId, Session> = Map(),  // A connection has none once it's closing.
  last_id: ConnectionId = 0,
}

// The work of one round.
type Batch {
  requests: List<Request> = [],
  senders: List<ConnectionId> = [],  // Who sent each request.
  // Who to close after the replies, with a last message.
  goodbyes: List<(ConnectionId, Text)> = [],
}

// Serves until this task is canceled. `submit` has to return a reply for each request, in order.
pub fn serve(listener: net.Conn, submit: fn(take List<Request>) -> List<Reply>) {
  var server = Server {}
  while not tasks.is_canceled() {
    server.connections.wait_and_accept([listener.id()])
    while server.connections.next() is some(event) { server.handle(event) }
    server.run(server.take_batch(), submit)
  }
}

fn Server.handle(edit self, take event: conns.Event<ConnectionId>) {
  match take event {
    :accepted(socket, _) => {
      @last_id += 1
      if @connections.add(@last_id, socket) { @sessions[@last_id] = Session.new() }
    }
    :data(id, bytes) => if edit @sessions.get(id) is some(session) { session.receive(bytes) }
    :read_closed(id) => if edit @sessions.get(id) is some(session) { session.end_input() }
    :writable(_) => {}
    :closed(id, _) => _ = @sessions.swap_remove(id)
  }
}

fn Server.take_batch(edit self) -> Batch {
  var batch = Batch {}
  for id in @sessions.keys() {
    while @sessions.has(id) and @take_turn(id, edit batch) {}
  }

  batch
}

// Moves a session's next line into the batch, and returns whether it may have more.
fn Server.take_turn(edit self, id: ConnectionId, edit batch: Batch) -> Bool {
  match @sessions[id].next() {
    :request(request) => {
      batch.requests.push(request)
      batch.senders.push(id)
      return true
    }
    :incomplete => {}
    // The client may be speaking another protocol, so its later lines mustn't run.
    :invalid => @end_session(id, protocol.syntax_error, edit batch)
    :ended => @end_session(id, "", edit batch)
  }

  false
}

fn Server.end_session(edit self, id: ConnectionId, goodbye: Str, edit batch: Batch) {
  _ = @sessions.swap_remove(id)
  batch.goodbyes.push((id, goodbye))
}

fn Server.run(edit self, take batch: Batch, submit: fn(take List<Request>) -> List<Reply>) {
  Batch { requests, senders, goodbyes } = take batch
  if not requests.is_empty() {
    for index, reply in submit(requests) { @send(senders[index], protocol.format(reply)) }
  }

  for (id, goodbye) in goodbyes {
    @send(id, goodbye)
    @connections.close(id)
  }
}

// A client that has left too much unread is disconnected.
fn Server.send(edit self, id: ConnectionId, text: Str) {
  if @connections.send(id, text) is :full { @connections.abort(id) }
}
