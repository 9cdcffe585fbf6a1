// The replies that a client has yet to be sent, when they're more than its write buffer holds.
import conns { Conns }
import ./session { ConnectionId }

// The size of a connection's write buffer. It's small, since only backlogs count against the
// budget.
pub const buffer_size = 4 << 10

// An empty write buffer takes a piece of any size, so a long reply goes through it in these.
const piece_size = 64 << 10

pub type Backlog { bytes: List<u8> = [], sent: Size = 0 } where sent <= bytes.size

pub fn Backlog.new() -> Backlog { Backlog {} }

// How much memory it holds, which includes the part that has been sent.
pub fn Backlog.size(self) -> Size { @bytes.size }

pub fn Backlog.add(edit self, take text: Text) {
  if @bytes.is_empty() { @bytes = text.into_bytes() } else { @bytes.extend(text) }
}

// Passes on as much as fits, and returns whether it's finished, as it also is if the client has
// gone. If it isn't, the connection will get a :writable event.
pub fn Backlog.flush(edit self, edit connections: Conns<ConnectionId>, id: ConnectionId) -> Bool {
  while @sent < @bytes.size {
    // The last byte waits behind a piece that overfills the write buffer, so the backlog lasts for
    // as long as that does.
    is_last = @bytes.size - @sent <= buffer_size
    end = if is_last { @bytes.size } else { min(@sent + piece_size, @bytes.size - 1) }
    match connections.send(id, @bytes[@sent..end]) {
      :queued => @sent = end
      :full => {
        if is_last { self = Backlog { bytes: copy @bytes[@sent..] } }  // This frees what was sent.
        return false
      }
      :closed => return true
    }
  }

  true
}
