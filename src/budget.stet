// How much memory the connections may hold, and so how much a round may read and a batch may list.
// The budget is in bytes. A listing is measured in names, each of which is a mount or a machine.
import server/config
import ./protocol
import ./session { ConnectionId }
import ./terms { max_mounts_per_number }

// If memory is short, listings get one part in this many of the budget for replies. That still
// holds the longest.
const short_memory_divisor = 2

// Replies that list nothing never wait, so they can overrun the budget. Once that's by one part in
// this many, each session gets just one turn in a batch.
const overrun_divisor = 8

// A listing of up to this many names is small, and may pass others that are waiting.
const max_passing_names = 100

// A session that has listed this many names gets no more turns in that batch, so that a client that
// doesn't read can't take the whole quota.
const max_names_per_session = 1_000

// What all the connections together may hold. Tests use less.
pub data Budget {
  request_bytes: Size = 16 << 20,  // Beyond this, each connection only reads a little at a time.
  reply_bytes: Size = 128 << 20,
}

// Returns how much a round may read, when the sessions hold this much input. It may be negative.
pub fn Budget.bytes_to_read(self, input_bytes: Int) -> Int { @request_bytes - input_bytes }

// Returns the quota for the next batch, when replies of this size have yet to be sent. With none,
// any one listing fits.
pub fn Budget.quota(self, unsent_bytes: Int) -> Quota {
  has_memory = config.has_memory_for_growth(max(@reply_bytes - unsent_bytes, 0))
  max_bytes = if has_memory { @reply_bytes } else { @reply_bytes / short_memory_divisor }
  names_that_fit = (max_bytes - unsent_bytes) / protocol.max_listed_size
  Quota {
    names_left: names_that_fit.clamp(0, max_mounts_per_number),
    is_overrun: unsent_bytes > @reply_bytes + @reply_bytes / overrun_divisor,
  }
}

// What one batch may take of the budget for replies.
pub type Quota {
  names_left: Int,
  is_overrun: Bool,
  // A listing is measured before its batch runs, so the requests ahead of it may add this many.
  added_names: Int = 0,
  names_by_session: Map<ConnectionId, Int> = Map(),
}

// Whether a session that has had a turn in this batch may have another.
pub fn Quota.allows_another_turn(self, id: ConnectionId) -> Bool {
  not @is_overrun and (@names_by_session.get(id) else 0) < max_names_per_session
}

// Call this for each request in the batch that may make later listings longer.
pub fn Quota.expect_added_name(edit self) { @added_names += 1 }

// Returns false if a listing of this many names has to wait. An empty one always fits as a batch
// begins.
pub fn Quota.reserve(edit self, id: ConnectionId, names: Size, others_are_waiting: Bool) -> Bool {
  most_names = min(names + @added_names, max_mounts_per_number)
  if most_names > @names_left or (others_are_waiting and names > max_passing_names) { return false }
  @names_left -= most_names
  @names_by_session.get_or_insert(id, 0) += names
  true
}
