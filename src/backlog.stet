// Replies that a connection's write buffer has no room for yet.
import conns { Conns }
import ./session { ConnectionId }

// The size of a connection's write buffer. A longer reply goes through it in pieces.
pub const buffer_size = 64 << 10

pub type Backlog { bytes: List<u8> = [], sent: Size = 0 } where sent <= bytes.size

pub fn Backlog.new() -> Backlog { Backlog {} }

// How much memory it holds, which includes the part that has been sent.
pub fn Backlog.size(self) -> Size { @bytes.size }

pub fn Backlog.add(edit self, take text: Text) {
  if @bytes.is_empty() { @bytes = text.into_bytes() } else { @bytes.extend(text) }
}

// Passes on as much as fits, and returns whether it's finished, as it also is if the client has
// gone. If it isn't, the connection will get a :writable event.
pub fn Backlog.flush(edit self, edit connections: Conns<ConnectionId>, id: ConnectionId) -> Bool {
  while @sent < @bytes.size {
    end = min(@sent + buffer_size, @bytes.size)
    match connections.send(id, @bytes[@sent..end]) {
      :queued => @sent = end
      :full => return false
      :closed => return true
    }
  }

  true
}
