// One connection's input, from the bytes that arrive to the requests that they hold.
import net
import ./engine { Request }
import ./protocol

pub type ConnectionId = distinct Int

pub type Session {
  pub readonly socket: net.ConnId,
  received: List<u8> = [],
  parsed: Size = 0,  // How much of that has been made into requests.
  pub readonly postponed: Postponed? = none,
  has_input_ended: Bool = false,
  pub is_in_line: Bool = false,  // Whether it's waiting for a turn in the event loop.
} where parsed <= received.size

// A listing that's waiting for room, and when it has to stop waiting.
pub data Postponed { request: Request, deadline: MonotonicTime }

// What a session has next.
pub type Input =
  | request(Request, deadline: MonotonicTime?)  // It has a deadline if it was postponed.
  | invalid                                     // A line that isn't a request.
  | incomplete                                  // There's no whole line yet.
  | ended                                       // There will be no more whole lines.

pub fn Session.new(socket: net.ConnId) -> Session { Session { socket } }

// How much memory its input holds, which includes the part that has been parsed.
pub fn Session.size(self) -> Size { @received.size }

pub fn Session.receive(edit self, bytes: [u8]) {
  if not @has_input_ended { @received.extend(bytes) }
}

// Call this when the client has finished sending, or the server is shutting down.
pub fn Session.end_input(edit self) { @has_input_ended = true }

// Makes `next` return the request again, with this deadline.
pub fn Session.postpone(edit self, take request: Request, deadline: MonotonicTime) {
  @postponed = Postponed { request, deadline }
}

// A last line with no ending is never run, since its last word may have been cut short.
pub fn Session.next(edit self) -> Input {
  if @postponed.take() is some(Postponed { request, deadline }) {
    return :request(request, deadline)
  }

  start = @parsed
  if @received[start..].first_items(protocol.max_line_size).find('\n') is some(length) {
    @parsed += length + 1
    request = protocol.parse(@received[start..start + length]) else return :invalid
    return :request(request, deadline: none)
  }

  if @received.size - start > protocol.max_line_size { return :invalid }

  // The rest of the line may be long in coming, so this keeps none of the buffer's spare room.
  @parsed = 0
  @received = copy @received[start..]
  if @has_input_ended { :ended } else { :incomplete }
}
