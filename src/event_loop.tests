// Several agents act at once, through the real event loop on a simulated network. The Keeper is in
// a provider here, and not inside the engine, so that `always` can look at it after every step.
import fake_net
import sim
import streams
import ./keeper { Keeper }
import ./model { Group }
import ./queries

const server_port: net.Port = 7400
const agent_count = 3

// One live group of each name, and a held number for each agent's mount, can use this many.
const max_number = 6

// What an agent was told when its mount became a slave.
data Belief { master: Int, group: Text }

shared port Cluster = ClusterState { apply, believe, forget, has_right_counts, has_right_masters }

type ClusterState { keeper: Keeper = Keeper.new(), beliefs: Map<Text, Belief> = Map() }

fn ClusterState.apply(edit self, request: Request) -> Reply {
  match request {
    :execute(command) => Reply.answered(engine.execute(edit @keeper, command)) catch refusal {
      :refused(refusal)
    }
    :look_up(query) => :looked_up(queries.look_up(@keeper, query))
  }
}

fn ClusterState.believe(edit self, mount: Str, belief: Belief) { @beliefs[mount] = belief }

fn ClusterState.forget(edit self, mount: Str) { _ = @beliefs.swap_remove(mount) }

// Each number's held count is the number of slaves that name it, and it's in use only if that's
// over 0 or a live group has it.
fn ClusterState.has_right_counts(self) -> Bool {
  every number in 1..=max_number {
    slave_count = @keeper.slaves.numbers.count((_, master) => master == number)
    group_count = @keeper.groups.count((_, each) => each == number)
    is_in_use = queries.look_up(@keeper, :who(number)) is :in_use(_)
    @keeper.held_count(number) == slave_count
      and group_count <= 1
      and is_in_use == (slave_count + group_count > 0)
  }
}

// The number that an agent recorded still leads to the group that it chose.
fn ClusterState.has_right_masters(self) -> Bool {
  @beliefs.all((mount, belief) => {
    queries.look_up(@keeper, :who(belief.master)) is :in_use(usage)
      and usage.group == belief.group
      and usage.slaves.any(slave => slave.mount == mount)
  })
}

type Agent {
  socket: net.Conn,
  lines: streams.LineReader = streams.LineReader.new(protocol.max_line_size),
}

data Disconnected {}

// Sends a request whose reply is one line, and returns that line's words.
fn Agent.ask(edit self, request: Str) -> List<Text> {
  @socket.add("{request}\n")
  if not @socket.next_line(edit @lines) { fail Disconnected {} }
  @lines.line().utf8_lossy().words().map(word => Text(word))
}

// Takes a mount through its life as a slave, once for each group, while other agents create and
// free the same groups.
fn run_agent(mount: Str, groups: [Group]) {
  var agent = Agent { socket: net.connect("127.0.0.1", server_port) }
  for group in groups {
    _ = agent.ask("CREATE {group.name}")
    if agent.ask("SLAVE {group.name} {mount}") is ["OK", number] {
      master = number.to_int() else panic("a master is a number")
      Cluster.believe(mount, Belief { master, group: group.name })
    }

    _ = agent.ask("FREE {group.name}")
    _ = agent.ask("CREATE {sim.one_of(Group.all).name}")
    Cluster.forget(mount)
    _ = agent.ask("UNSLAVE {mount}")
  }
}

test "held counts are right at every step, while agents act at once"
    with fake_net, Cluster = ClusterState {} {
  listener = net.listen("127.0.0.1", server_port)
  finished = always(
    () => Cluster.has_right_counts() and Cluster.has_right_masters(),
    () => simulate(() => {
      var finished = List<Bool>()
      _ = tasks.race(
        () => {
          finished = tasks.map_index(agent_count, i => {
            run_agent("node-{i}:/mnt", [sim.one_of(Group.all), sim.one_of(Group.all)]) catch _ {
              return false
            }

            true
          })
        },
        () => serve(listener, requests => requests.map(request => Cluster.apply(request))),
      )
      finished
    }),
  )

  // An agent only gives up if the network fails it.
  expect sim.had_generated_fault() or finished.all(each => each)
}
