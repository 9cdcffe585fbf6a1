// Several agents act at once, through the real event loop on a simulated network. The Keeper is in
// a provider here, and not inside the engine, so that `always` can look at it after every step.
import fake_net
import net
import sim
import streams
import tasks
import ../engine { Reply, Request }
import ../event_loop
import ../keeper { Keeper }
import ../model { Group }
import ../protocol
import ../queries
import ./harness { listen }

const agent_count = 3
const step_time = 10ms  // how long an agent takes between requests

// One live group of each name, and a held number for each agent's mount, can use this many.
const max_number = 6

// What an agent was told when its mount became a slave or a member.
data Belief { number: Int, group: Text }

shared port Cluster = ClusterState {
  apply,
  listing_size,
  believe,
  forget,
  believe_member,
  forget_member,
  has_right_counts,
  has_right_masters,
  has_right_members,
  has_right_machines,
  has_one_name,
}

type ClusterState {
  keeper: Keeper = Keeper.new(),
  beliefs: Map<Text, Belief> = Map(),
  memberships: Map<Text, Belief> = Map(),
}

fn ClusterState.apply(edit self, request: Request) -> Reply {
  match request {
    :execute(command) => Reply.answered(engine.execute(edit @keeper, command)) catch refusal {
      :refused(refusal)
    }
    :look_up(query) => :looked_up(queries.look_up(@keeper, query))
  }
}

fn ClusterState.listing_size(self, request: Request) -> Size? {
  match request {
    :execute(:free(group)) => @keeper.members.count(@keeper.groups.get(group) else return 0)
    :look_up(:who(number)) => @keeper.slaves.count(number)
    else => none
  }
}

fn ClusterState.believe(edit self, mount: Str, belief: Belief) { @beliefs[mount] = belief }

fn ClusterState.forget(edit self, mount: Str) { _ = @beliefs.swap_remove(mount) }

fn ClusterState.believe_member(edit self, mount: Str, belief: Belief) {
  @memberships[mount] = belief
}

fn ClusterState.forget_member(edit self, mount: Str) { _ = @memberships.swap_remove(mount) }

// Each number's held count is the number of slaves that name it, and it's in use only if that's
// over 0 or a live group has it.
fn ClusterState.has_right_counts(self) -> Bool {
  every number in 1..=max_number {
    slave_count = @keeper.slaves.numbers.count((_, master) => master == number)
    group_count = @keeper.groups.count((_, each) => each == number)
    is_in_use = queries.look_up(@keeper, :who(number)) is :in_use(_)
    @keeper.held_count(number) == slave_count
      and group_count <= 1
      and is_in_use == (slave_count + group_count > 0)
  }
}

// The number that an agent recorded still leads to the group that it chose.
fn ClusterState.has_right_masters(self) -> Bool {
  @beliefs.all((mount, belief) => {
    queries.look_up(@keeper, :who(belief.number)) is :in_use(usage)
      and usage.group == belief.group
      and usage.slaves.any(slave => slave.mount == mount)
  })
}

// A group that an agent has joined stays live, with the number that the agent recorded.
fn ClusterState.has_right_members(self) -> Bool {
  @memberships.all((mount, belief) => {
    @keeper.groups.any((group, number) => group == belief.group and number == belief.number)
      and @keeper.members.numbers.any((each, number) => each == mount and number == belief.number)
  })
}

// Each agent's machine has one mount, and is listed just while TRACE finds that.
fn ClusterState.has_right_machines(self) -> Bool {
  :machines(_, listed) = queries.look_up(@keeper, :machines(none)) else return false
  every i in 0..agent_count {
    is_traced = queries.look_up(@keeper, :trace("node-{i}:/mnt")) is not :mount(none, none)
    listed.any(machine => machine.name == "node-{i}" and machine.mount_count == 1) == is_traced
  }
}

// TRACE finds the mount that's being renamed under just one of the machines, with both its numbers.
fn ClusterState.has_one_name(self) -> Bool {
  found = List.filled_by(agent_count, i => queries.look_up(@keeper, :trace("node-{i}:/mnt")))
  found.count(each => each is not :mount(none, none)) == 1 and found.has(:mount(2, 1))
}

type Agent {
  socket: net.Conn,
  lines: streams.LineReader = streams.LineReader.new(protocol.max_line_size),
}

data Disconnected {}

fn connect() -> Agent { Agent { socket: harness.connect() } }

// Waits until a server that's restarting is back.
fn reconnect() -> Agent {
  _ = tasks.sleep(10s)
  connect()
}

fn Agent.read_words(edit self) -> List<Text> {
  if not @socket.next_line(edit @lines) { fail Disconnected {} }
  @lines.line().utf8_lossy().words().map(word => Text(word))
}

fn Agent.ask_once(edit self, request: Str) -> List<Text> {
  @socket.add("{request}\n")
  words = @read_words()
  if words is ["ERR", "has_members", count] {
    for _ in 0..(count.to_int() else panic("a count is a number")) { _ = @read_words() }
  }

  words
}

// Returns the words of the reply's first line. If there's no reply, it sends the request once more.
fn Agent.ask(edit self, request: Str) -> List<Text> {
  _ = tasks.sleep(step_time)
  @ask_once(request) catch _ {
    self = reconnect()
    @ask_once(request)
  }
}

// Asks for a mount to be linked to a group, and returns what to believe if it is.
fn Agent.link(edit self, command: Str, group: Group, mount: Str) -> Belief? {
  ["OK", number] = @ask("{command} {group.name} {mount}") else return none
  Belief { number: number.to_int() else panic("a group has a number"), group: group.name }
}

// Takes a mount through its life as a member and a slave, once for each group, while other agents
// create, join and free the same groups.
fn run_agent(mount: Str, groups: [Group]) {
  var agent = connect() catch _ { reconnect() }
  for group in groups {
    _ = agent.ask("CREATE {group.name}")
    if agent.link("JOIN", group, mount) is some(belief) { Cluster.believe_member(mount, belief) }
    if agent.link("SLAVE", group, mount) is some(belief) { Cluster.believe(mount, belief) }

    Cluster.forget_member(mount)
    _ = agent.ask("LEAVE {group.name} {mount}")
    _ = agent.ask("FREE {group.name}")
    _ = agent.ask("CREATE {sim.one_of(Group.all).name}")
    Cluster.forget(mount)
    _ = agent.ask("UNSLAVE {mount}")
  }
}

// Drops a machine whose mount is in use, which mustn't upset what the other agents believe.
fn run_dying_agent(machine: Str, group: Group) {
  mount = "{machine}:/mnt"
  var agent = connect() catch _ { reconnect() }
  _ = agent.ask("CREATE {group.name}")
  if agent.link("JOIN", group, mount) is some(belief) { Cluster.believe_member(mount, belief) }
  if agent.link("SLAVE", sim.one_of(Group.all), mount) is some(belief) {
    Cluster.believe(mount, belief)
  }

  if agent.ask("MOUNTS {machine} {mount}") is ["OK", _, stamp, "listed=0"] {
    Cluster.forget_member(mount)
    Cluster.forget(mount)
    _ = agent.ask("DROP {machine} {stamp.trim_prefix("stamp=")}")
  }
}

// Tries to take the one mount from each machine in turn, as the other agents do.
fn run_renaming_agent(machine: Str) {
  var agent = connect() catch _ { reconnect() }
  for i in 0..agent_count { _ = agent.ask("RENAME node-{i}:/mnt {machine}:/mnt") }
}

fn serve_cluster(listener: net.Conn) {
  event_loop.serve(
    listener,
    request => Cluster.listing_size(request),
    requests => requests.map(request => Cluster.apply(request)),
  )
}

// Shuts down once while the agents are busy, and starts again. end_to_end/restarts.tests has the
// disk too.
fn serve_with_restart(listener: net.Conn) {
  tasks.cancel_when(
    () => serve_cluster(listener),
    () => { _ = tasks.sleep(step_time * (2 + Sim.below(10))) },
  )
  serve_cluster(listen() catch _ { return })
}

fn check_every_step(run_machine: concurrent fn(Str) -> Bool) {
  listener = listen()
  finished = always(
    () => Cluster.has_right_counts()
      and Cluster.has_right_masters()
      and Cluster.has_right_members(),
    () => simulate(() => {
      var finished = List<Bool>()
      _ = tasks.race(
        () => {
          finished = tasks.map_index(agent_count, i => run_machine("node-{i}"))
        },
        () => serve_with_restart(listener),
      )
      finished
    }),
  )

  // An agent only gives up if the network fails it.
  expect sim.had_generated_fault() or finished.all(each => each)
}

test "held counts are right at every step, while agents act at once and meet a restart"
    with fake_net, Cluster = ClusterState {} {
  check_every_step(machine => {
    run_agent("{machine}:/mnt", [sim.one_of(Group.all), sim.one_of(Group.all)]) catch _ {
      return false
    }

    true
  })
}

test "held counts are right at every step, while machines are dropped at once"
    with fake_net, Cluster = ClusterState {} {
  always(
    () => Cluster.has_right_machines(),
    () => check_every_step(machine => {
      run_dying_agent(machine, sim.one_of(Group.all)) catch _ { return false }
      true
    }),
  )
}

test "a mount has just one name at every step, while agents rename it at once"
    with fake_net, Cluster = ClusterState {} {
  for line in [
    "CREATE red",
    "CREATE green",
    "JOIN green node-1:/mnt",
    "SLAVE red node-1:/mnt",
    "FREE red",
  ] {
    expect Cluster.apply(protocol.parse(line) else panic("it's a request")) is :answered(_)
  }

  always(
    () => Cluster.has_one_name() and Cluster.has_right_machines(),
    () => check_every_step(machine => {
      run_renaming_agent(machine) catch _ { return false }
      true
    }),
  )
}
