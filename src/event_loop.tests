// Several agents act at once, through the real event loop on a simulated network. The Keeper is in
// a provider here, and not inside the engine, so that `always` can look at it after every step.
import fake_net
import sim
import streams
import ./keeper { Keeper }
import ./model { Group }
import ./queries

const server_port: net.Port = 7400
const agent_count = 3
const step_time = 10ms  // how long an agent takes between requests

// One live group of each name, and a held number for each agent's mount, can use this many.
const max_number = 6

// What an agent was told when its mount became a slave or a member.
data Belief { number: Int, group: Text }

shared port Cluster = ClusterState {
  apply,
  listing_size,
  believe,
  forget,
  believe_member,
  forget_member,
  has_right_counts,
  has_right_masters,
  has_right_members,
  has_right_machines,
  has_one_name,
}

type ClusterState {
  keeper: Keeper = Keeper.new(),
  beliefs: Map<Text, Belief> = Map(),
  memberships: Map<Text, Belief> = Map(),
}

fn ClusterState.apply(edit self, request: Request) -> Reply {
  match request {
    :execute(command) => Reply.answered(engine.execute(edit @keeper, command)) catch refusal {
      :refused(refusal)
    }
    :look_up(query) => :looked_up(queries.look_up(@keeper, query))
  }
}

fn ClusterState.listing_size(self, request: Request) -> Size? {
  match request {
    :execute(:free(group)) => @keeper.members.count(@keeper.groups.get(group) else return 0)
    :look_up(:who(number)) => @keeper.slaves.count(number)
    else => none
  }
}

fn ClusterState.believe(edit self, mount: Str, belief: Belief) { @beliefs[mount] = belief }

fn ClusterState.forget(edit self, mount: Str) { _ = @beliefs.swap_remove(mount) }

fn ClusterState.believe_member(edit self, mount: Str, belief: Belief) {
  @memberships[mount] = belief
}

fn ClusterState.forget_member(edit self, mount: Str) { _ = @memberships.swap_remove(mount) }

// Each number's held count is the number of slaves that name it, and it's in use only if that's
// over 0 or a live group has it.
fn ClusterState.has_right_counts(self) -> Bool {
  every number in 1..=max_number {
    slave_count = @keeper.slaves.numbers.count((_, master) => master == number)
    group_count = @keeper.groups.count((_, each) => each == number)
    is_in_use = queries.look_up(@keeper, :who(number)) is :in_use(_)
    @keeper.held_count(number) == slave_count
      and group_count <= 1
      and is_in_use == (slave_count + group_count > 0)
  }
}

// The number that an agent recorded still leads to the group that it chose.
fn ClusterState.has_right_masters(self) -> Bool {
  @beliefs.all((mount, belief) => {
    queries.look_up(@keeper, :who(belief.number)) is :in_use(usage)
      and usage.group == belief.group
      and usage.slaves.any(slave => slave.mount == mount)
  })
}

// A group that an agent has joined stays live, with the number that the agent recorded.
fn ClusterState.has_right_members(self) -> Bool {
  @memberships.all((mount, belief) => {
    @keeper.groups.any((group, number) => group == belief.group and number == belief.number)
      and @keeper.members.numbers.any((each, number) => each == mount and number == belief.number)
  })
}

// Each agent's machine has one mount, and is listed just while TRACE finds that.
fn ClusterState.has_right_machines(self) -> Bool {
  :machines(_, listed) = queries.look_up(@keeper, :machines(none)) else return false
  every i in 0..agent_count {
    is_traced = queries.look_up(@keeper, :trace("node-{i}:/mnt")) is not :mount(none, none)
    listed.any(machine => machine.name == "node-{i}" and machine.mount_count == 1) == is_traced
  }
}

// TRACE finds the mount that's being renamed under just one of the machines, with both its numbers.
fn ClusterState.has_one_name(self) -> Bool {
  found = List.filled_by(agent_count, i => queries.look_up(@keeper, :trace("node-{i}:/mnt")))
  found.count(each => each is not :mount(none, none)) == 1 and found.has(:mount(2, 1))
}

type Agent {
  socket: net.Conn,
  lines: streams.LineReader = streams.LineReader.new(protocol.max_line_size),
}

data Disconnected {}

fn connect() -> Agent { Agent { socket: net.connect("127.0.0.1", server_port) } }

// Waits until a server that's restarting is back.
fn reconnect() -> Agent {
  _ = tasks.sleep(10s)
  connect()
}

fn Agent.read_words(edit self) -> List<Text> {
  if not @socket.next_line(edit @lines) { fail Disconnected {} }
  @lines.line().utf8_lossy().words().map(word => Text(word))
}

fn Agent.ask_once(edit self, request: Str) -> List<Text> {
  @socket.add("{request}\n")
  words = @read_words()
  if words is ["ERR", "has_members", count] {
    for _ in 0..(count.to_int() else panic("a count is a number")) { _ = @read_words() }
  }

  words
}

// Returns the words of the reply's first line. If there's no reply, it sends the request once more.
fn Agent.ask(edit self, request: Str) -> List<Text> {
  _ = tasks.sleep(step_time)
  @ask_once(request) catch _ {
    self = reconnect()
    @ask_once(request)
  }
}

// Asks for a mount to be linked to a group, and returns what to believe if it is.
fn Agent.link(edit self, command: Str, group: Group, mount: Str) -> Belief? {
  ["OK", number] = @ask("{command} {group.name} {mount}") else return none
  Belief { number: number.to_int() else panic("a group has a number"), group: group.name }
}

// Takes a mount through its life as a member and a slave, once for each group, while other agents
// create, join and free the same groups.
fn run_agent(mount: Str, groups: [Group]) {
  var agent = connect() catch _ { reconnect() }
  for group in groups {
    _ = agent.ask("CREATE {group.name}")
    if agent.link("JOIN", group, mount) is some(belief) { Cluster.believe_member(mount, belief) }
    if agent.link("SLAVE", group, mount) is some(belief) { Cluster.believe(mount, belief) }

    Cluster.forget_member(mount)
    _ = agent.ask("LEAVE {group.name} {mount}")
    _ = agent.ask("FREE {group.name}")
    _ = agent.ask("CREATE {sim.one_of(Group.all).name}")
    Cluster.forget(mount)
    _ = agent.ask("UNSLAVE {mount}")
  }
}

// Drops a machine whose mount is in use, which mustn't upset what the other agents believe.
fn run_dying_agent(machine: Str, group: Group) {
  mount = "{machine}:/mnt"
  var agent = connect() catch _ { reconnect() }
  _ = agent.ask("CREATE {group.name}")
  if agent.link("JOIN", group, mount) is some(belief) { Cluster.believe_member(mount, belief) }
  if agent.link("SLAVE", sim.one_of(Group.all), mount) is some(belief) {
    Cluster.believe(mount, belief)
  }

  if agent.ask("MOUNTS {machine} {mount}") is ["OK", _, stamp, "listed=0"] {
    Cluster.forget_member(mount)
    Cluster.forget(mount)
    _ = agent.ask("DROP {machine} {stamp.trim_prefix("stamp=")}")
  }
}

// Tries to take the one mount from each machine in turn, as the other agents do.
fn run_renaming_agent(machine: Str) {
  var agent = connect() catch _ { reconnect() }
  for i in 0..agent_count { _ = agent.ask("RENAME node-{i}:/mnt {machine}:/mnt") }
}

fn serve_cluster(listener: net.Conn) {
  serve(
    listener,
    request => Cluster.listing_size(request),
    requests => requests.map(request => Cluster.apply(request)),
  )
}

// Shuts down once while the agents are busy, and starts again. end_to_end/restarts.tests has the
// disk too.
fn serve_with_restart(listener: net.Conn) {
  tasks.cancel_when(
    () => serve_cluster(listener),
    () => { _ = tasks.sleep(step_time * (2 + Sim.below(10))) },
  )
  serve_cluster(net.listen("127.0.0.1", server_port) catch _ { return })
}

fn check_every_step(run_machine: concurrent fn(Str) -> Bool) {
  listener = net.listen("127.0.0.1", server_port)
  finished = always(
    () => Cluster.has_right_counts()
      and Cluster.has_right_masters()
      and Cluster.has_right_members(),
    () => simulate(() => {
      var finished = List<Bool>()
      _ = tasks.race(
        () => {
          finished = tasks.map_index(agent_count, i => run_machine("node-{i}"))
        },
        () => serve_with_restart(listener),
      )
      finished
    }),
  )

  // An agent only gives up if the network fails it.
  expect sim.had_generated_fault() or finished.all(each => each)
}

test "held counts are right at every step, while agents act at once and meet a restart"
    with fake_net, Cluster = ClusterState {} {
  check_every_step(machine => {
    run_agent("{machine}:/mnt", [sim.one_of(Group.all), sim.one_of(Group.all)]) catch _ {
      return false
    }

    true
  })
}

test "held counts are right at every step, while machines are dropped at once"
    with fake_net, Cluster = ClusterState {} {
  always(
    () => Cluster.has_right_machines(),
    () => check_every_step(machine => {
      run_dying_agent(machine, sim.one_of(Group.all)) catch _ { return false }
      true
    }),
  )
}

test "a mount has just one name at every step, while agents rename it at once"
    with fake_net, Cluster = ClusterState {} {
  for line in [
    "CREATE red",
    "CREATE green",
    "JOIN green node-1:/mnt",
    "SLAVE red node-1:/mnt",
    "FREE red",
  ] {
    expect Cluster.apply(protocol.parse(line) else panic("it's a request")) is :answered(_)
  }

  always(
    () => Cluster.has_one_name() and Cluster.has_right_machines(),
    () => check_every_step(machine => {
      run_renaming_agent(machine) catch _ { return false }
      true
    }),
  )
}

// ## How much a batch lists

// Stands in for the engine. It only counts each group's mounts, so that a huge group is cheap.
shared port Ledger = LedgerState { listing_size, run_batch, batches }

type LedgerState {
  // Each of these has a count for each Group, whose number is its place from 1.
  members: List<Int>,
  slaves: List<Int>,
  listed_by_batch: List<Int> = [],
}

fn place_of(group: Str) -> Int {
  Int(Group.from_name(group) else panic("it's a Group's name"))
}

fn LedgerState.listing_size(self, request: Request) -> Size? {
  match request {
    :execute(:free(group)) => @members[place_of(group)]
    :look_up(:who(number)) => @slaves[number - 1]
    else => none
  }
}

// Each reply names its request's group, which shows their order.
fn LedgerState.run_batch(edit self, requests: [Request]) -> List<Reply> {
  var listed = 0, replies = List<Reply>()
  for request in requests {
    listed += (@listing_size(request) else 0)
    place = match request {
      :execute(:free(group) | :join(group, _) | :slave(group, _)) => place_of(group)
      :look_up(:who(number)) => number - 1
      else => panic("the test sends no other request")
    }

    if request is :execute(:join(_, _)) { @members[place] = min(@members[place] + 1, 100_000) }
    if request is :execute(:slave(_, _)) { @slaves[place] = min(@slaves[place] + 1, 100_000) }
    replies.push(:answered(:number(place + 1)))
  }

  @listed_by_batch.push(listed)
  replies
}

fn LedgerState.batches(self) -> List<Int> { @listed_by_batch }

// A half and a third of the limit fill a batch exactly, until a mount is added.
table Crowd | count: Int {
  nobody    | 0
  few       | 3
  third     | 33_333
  half      | 50_000
  largest   | 100_000
}

type Verb = free | who | join | slave
type Burst = List<(Verb, Group)> where it.size <= 40

fn line_for(verb: Verb, group: Group) -> Text {
  match verb {
    :who => "WHO {Int(group) + 1}\n"
    :free => "FREE {group.name}\n"
    :join | :slave => "{verb.name.upper_ascii()} {group.name} mount\n"
  }
}

// The network may deliver a burst in pieces, which have all arrived after one wait for the disk.
fn submit_to_ledger(requests: [Request]) -> List<Reply> {
  _ = tasks.sleep(100ms)
  Ledger.run_batch(requests)
}

fn send_burst(burst: Burst) {
  var agent = connect()
  agent.socket.add(burst.map(((verb, group)) => line_for(verb, group)).join(""))
  for (_, group) in burst { expect agent.read_words() == ["OK", "{Int(group) + 1}"] }
}

test "a batch lists no more than the largest group, and only what's listed adds batches" (
  crowds: [Crowd; 6],
  bursts: [Burst; 3],
) with fake_net {
  counts = crowds.map(crowd => crowd.count)
  with Ledger = LedgerState { members: counts[..3], slaves: counts[3..] } {
    listener = net.listen("127.0.0.1", server_port)
    tasks.cancel_when(
      () => tasks.each_index(bursts.size, i => send_burst(bursts[i])),
      () => serve(
        listener,
        request => Ledger.listing_size(request),
        requests => submit_to_ledger(requests),
      ),
    )

    batches = Ledger.batches()
    expect batches.all(listed => listed <= 100_000)
    expect batches.size <= bursts.size + batches.sum() / 30_000
  }
}
