// One connection's input, from the bytes that arrive to the requests that they hold.
import net
import streams
import ./engine { Request }
import ./protocol

pub type ConnectionId = distinct Int

pub type Session {
  pub readonly socket: net.ConnId,
  lines: streams.LineReader = streams.LineReader.new_fail_fast(protocol.max_line_size),
  received: List<u8> = [],
  postponed: Request? = none,
  // Its current request's, once that's been postponed.
  pub readonly deadline: MonotonicTime? = none,
  has_input_ended: Bool = false,
  pub is_in_line: Bool = false,  // Whether it's waiting for a turn in the event loop.
}

// What a session has next.
pub type Input =
  | request(Request)
  | invalid     // A line that isn't a request.
  | incomplete  // There's no whole line yet.
  | ended       // There will be no more whole lines.

pub fn Session.new(socket: net.ConnId) -> Session { Session { socket } }

pub fn Session.receive(edit self, bytes: [u8]) {
  if not @has_input_ended { @received.extend(bytes) }
}

// Call this when the client has finished sending, or the server is shutting down.
pub fn Session.end_input(edit self) { @has_input_ended = true }

// Makes `next` return the request again. A request keeps the first deadline that it's given.
pub fn Session.postpone(edit self, take request: Request, deadline: MonotonicTime) {
  @postponed = request
  if @deadline is none { @deadline = deadline }
}

pub fn Session.is_overdue(self, now: MonotonicTime) -> Bool {
  @deadline is some(deadline) and now >= deadline
}

// A last line with no ending is never run, since its last word may have been cut short.
pub fn Session.next(edit self) -> Input {
  if @postponed.take() is some(request) { return :request(request) }

  @deadline = none
  has_line = @lines.next_from_buffer(edit @received, ended: false) catch _ { return :invalid }
  if not has_line {
    return if @has_input_ended { :ended } else { :incomplete }
  }

  :request(protocol.parse(@lines.line()) else return :invalid)
}
