// A wait in `conns` reads up to 64 KB from every connection, which is 640 MB from 10,000, and it
// has no setting for that. So it waits under a Net that only makes its reads smaller. What isn't
// read stays in the socket, and the client waits once that's full.
import conns { Conns }
import net
import ./session { ConnectionId }

// Each connection may read this much even when the ration is spent, so none waits for the others.
const min_read_size = 2 << 10

// Like `Conns.wait_and_accept`, but it reads at most `max_bytes`, and a little from each
// connection.
pub fn wait_and_accept(
  edit connections: Conns<ConnectionId>,
  listeners: [net.ConnId],
  max_bytes: Int,
) {
  with Ration = Allowance { bytes_left: max_bytes }, Net = RationedNet {} {
    connections.wait_and_accept(listeners)
  }
}

shared port Ration = Allowance { max_read_size, spend }

type Allowance { bytes_left: Int }

fn Allowance.max_read_size(self) -> Int { max(@bytes_left, min_read_size) }

fn Allowance.spend(edit self, bytes: Int) { @bytes_left -= bytes }

type RationedNet {}

RationedNet is Net {
  forward listen,
    listen_as,
    accept,
    connect,
    connect_public,
    read,
    write,
    write_pieces,
    write_counted,
    peek,
    write_some,
    wait_for_any,
    wait_for_close,
    bytes_written,
    unacked_bytes,
    peer_key,
    cancel_on_close,
    shutdown,
    cancel_holder,
    close,
    reset_on_close,
    is_open,
    keep_open,
    attach_to_task

  fn read_some(self, socket: net.Conn, edit into: List<u8>, max_bytes: Int) -> Net.read_some {
    outcome = Net.read_some(socket, edit into, min(max_bytes, Ration.max_read_size()))
    if outcome is :ok(count) { Ration.spend(count) }
    outcome
  }
}
