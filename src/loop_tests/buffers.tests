// Many clients send without reading. They use the real event loop, with a small budget and a
// stand-in for the engine that counts the bytes of its replies.
import fake_net
import streams
import tasks
import ../budget { Budget }
import ../engine { Reply, Request }
import ../protocol
import ../queries { Slave, Usage }
import ../terms { Name }
import ./harness { connect, with_loop }

const small_budget: Budget = Budget { request_bytes: 8 << 10, reply_bytes: 1 << 20 }
const network_buffer_size = 16 << 10

// `WHO n` lists n - 1 slaves here, and each line of its reply is about 300 bytes.
table Listing | slaves: Size {
  empty       | 0
  single      | 1
  short       | 50
  long        | 200
}

fn listing_size(request: Request) -> Size {
  :look_up(:who(number)) = request else panic("the test sends no other request")
  number - 1
}

shared port Meter = Counter { add, total }

type Counter { bytes: Int = 0 }

fn Counter.add(edit self, bytes: Size) { @bytes += bytes }

fn Counter.total(self) -> Int { @bytes }

fn run(request: Request) -> Reply {
  name = Name.of("n".repeat(255)) else panic("that's a name")
  slaves = List.filled_by(listing_size(request), _ => Slave { mount: name, group: none })
  reply: Reply = :looked_up(:in_use(Usage { group: name, is_live: true, member_count: 0, slaves }))
  Meter.add(protocol.format(reply).size)
  reply
}

with fake_net, Meter = Counter {}

type ClientCount = Int where 1 <= it <= 60
type LineCount = Int where 1 <= it <= 600

test "the replies that clients haven't read stay near the budget, and others are still served" (
  client_count: ClientCount,
  line_count: LineCount,
  listing: Listing,
  are_staggered: Bool,
  finish_sending: Bool,
) {
  check_unread(client_count, line_count, listing, are_staggered, finish_sending)
}

// Few drawn runs are this large.
test "unread replies stay near the budget when each of many clients has whole batches to itself" {
  check_unread(60, 600, each(Listing.all), are_staggered: true, finish_sending: false)
}

// Each client asks for about `line_count` lines of replies.
fn check_unread(
  client_count: ClientCount,
  line_count: LineCount,
  listing: Listing,
  are_staggered: Bool,
  finish_sending: Bool,
) {
  Network.set_faults(fake_net.Faults { ..fake_net.no_faults, buffer_bytes: network_buffer_size })
  with_loop(
    request => listing_size(request),
    requests => requests.map(request => run(request)),
    small_budget,
    () => {
      requests = "WHO {listing.slaves + 1}\n".repeat(line_count.ceil_div(listing.slaves + 1))
      clients = List.filled_by(client_count, _ => connect())
      for client in clients {
        client.add(requests)
        if finish_sending { Net.shutdown(client) }
        if are_staggered { _ = tasks.sleep(10ms) }
      }

      _ = tasks.sleep(10s)
      expect Meter.total() - client_count * network_buffer_size <= 2 * small_budget.reply_bytes

      agent = connect()
      agent.add("WHO 1\n".repeat(100))
      var lines = streams.LineReader.new(1_024)
      tasks.limit_waits(1s, () => {
        for _ in 0..100 {
          expect agent.next_line(edit lines) and lines.line().starts_with("OK live")
        }
      })
    },
  )
}
