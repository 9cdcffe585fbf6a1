// How much a batch lists, and how few batches a burst takes.
import fake_net
import streams
import tasks
import ../engine { Reply, Request }
import ../model { Group }
import ./harness { connect, with_loop }

// Stands in for the engine. It only counts each group's mounts, so that a huge group is cheap.
shared port Ledger = LedgerState { listing_size, run_batch, batches }

type LedgerState {
  // Each of these has a count for each Group, whose number is its place from 1.
  members: List<Int>,
  slaves: List<Int>,
  listed_by_batch: List<Int> = [],
}

fn place_of(group: Str) -> Int {
  Int(Group.from_name(group) else panic("it's a Group's name"))
}

fn LedgerState.listing_size(self, request: Request) -> Size? {
  match request {
    :execute(:free(group)) => @members[place_of(group)]
    :look_up(:who(number)) => @slaves[number - 1]
    else => none
  }
}

// Each reply names its request's group, which shows their order.
fn LedgerState.run_batch(edit self, requests: [Request]) -> List<Reply> {
  var listed = 0, replies = List<Reply>()
  for request in requests {
    listed += (@listing_size(request) else 0)
    place = match request {
      :execute(:free(group) | :join(group, _) | :slave(group, _)) => place_of(group)
      :look_up(:who(number)) => number - 1
      else => panic("the test sends no other request")
    }

    if request is :execute(:join(_, _)) { @members[place] = min(@members[place] + 1, 100_000) }
    if request is :execute(:slave(_, _)) { @slaves[place] = min(@slaves[place] + 1, 100_000) }
    replies.push(:answered(:number(place + 1)))
  }

  @listed_by_batch.push(listed)
  replies
}

fn LedgerState.batches(self) -> List<Int> { @listed_by_batch }

// A half and a third of the limit fill a batch exactly, until a mount is added.
table Crowd | count: Int {
  nobody    | 0
  few       | 3
  third     | 33_333
  half      | 50_000
  largest   | 100_000
}

type Verb = free | who | join | slave
type Burst = List<(Verb, Group)> where it.size <= 40

fn line_for(verb: Verb, group: Group) -> Text {
  match verb {
    :who => "WHO {Int(group) + 1}\n"
    :free => "FREE {group.name}\n"
    :join | :slave => "{verb.name.upper_ascii()} {group.name} mount\n"
  }
}

// The network may deliver a burst in pieces, which have all arrived after one wait for the disk.
fn submit_to_ledger(requests: [Request]) -> List<Reply> {
  _ = tasks.sleep(100ms)
  Ledger.run_batch(requests)
}

fn send_burst(burst: Burst) {
  socket = connect()
  socket.add(burst.map(((verb, group)) => line_for(verb, group)).join(""))
  var reader = streams.LineReader.new(1_024)
  for (_, group) in burst {
    expect socket.next_line(edit reader) and reader.line() == "OK {Int(group) + 1}"
  }
}

test "a batch lists no more than the largest group, and only what's listed adds batches" (
  crowds: [Crowd; 6],
  bursts: [Burst; 3],
) with fake_net {
  counts = crowds.map(crowd => crowd.count)
  with Ledger = LedgerState { members: counts[..3], slaves: counts[3..] } {
    with_loop(
      request => Ledger.listing_size(request),
      requests => submit_to_ledger(requests),
      () => tasks.each_index(bursts.size, i => send_burst(bursts[i])),
    )

    batches = Ledger.batches()
    expect batches.all(listed => listed <= 100_000)
    expect batches.size <= bursts.size + batches.sum() / 30_000
  }
}
