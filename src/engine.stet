// Runs the Keeper as a state machine, which saves each command before it's answered.
part snapshot, image

import bytes { Bytes }
import error
import sorted
import tasks
import server/state_machine
import ./contract
import ./keeper { Dropped, Keeper, Refusal, has_stamp_with_mounts }
import ./links { links_to }
import ./listings { Listing }
import ./machines { Machines, StampCount }
import ./pages
import ./pool
import ./queries { Finding, Query }
import ./safety
import ./terms { MachineName, Name, Number, Stamp, machine_of, max_mounts_per_number }

pub type Command =
  | create(group: Name)
  | free(group: Name)
  | join(group: Name, mount: Name)
  | leave(group: Name, mount: Name)
  | slave(group: Name, mount: Name)
  | unslave(mount: Name)
  | drop(machine: MachineName, stamp: Stamp)
  | rename(mount: Name, new_name: Name)

pub Command is Bytes

pub type Answer =
  | number(Number)
  | members_left(Size)
  | held_by(number: Number, slaves: Size)
  | dropped(Dropped)
  | renamed(shared: Number?, master: Number?)

pub type Request = state_machine.Call<Command, Query>
pub type Reply = state_machine.Reply<Answer, Refusal, Finding>

// The state machine is read for a client's query, or for the event loop to measure a listing.
pub type Lookup = query(Query) | measure(Listing)
pub type Found = finding(Finding) | size(Size)

pub shared port Engine = state_machine.Machine<State, Command, Lookup, Answer, Refusal, Found>

pub type State { keeper: Keeper = Keeper.new() }

// Loads what's saved in `folder`, and takes requests for as long as `serve` runs.
pub fn run(folder: Path, serve: concurrent fn() fails error.Error) {
  state_machine.run(
    Engine,
    folder,
    () => State {},
    config: state_machine.Config<Command> { may_grow },
    execute: (state, command) => execute(edit state.keeper, command),
    look_up: (state, lookup) => look_up(state.keeper, lookup),
    serve: serve,
  )
}

fn look_up(keeper: Keeper, lookup: Lookup) -> Found {
  claim never panics

  match lookup {
    :query(query) => :finding(queries.look_up(keeper, query))
    :measure(listing) => :size(listings.size(keeper, listing))
  }
}

// Runs the requests in order, and returns their replies once they're on disk. A shutdown waits for
// that, so that it leaves no agent in doubt.
pub fn submit(take requests: List<Request>) -> List<Reply> {
  var calls = List<state_machine.Call<Command, Lookup>>()
  calls.reserve(requests.size)
  for request in take requests {
    calls.push(match take request {
      :execute(command) => :execute(command)
      :look_up(query) => :look_up(:query(query))
    })
  }

  outcomes = tasks.uncanceled(forever, () => state_machine.call_all(Engine, calls))
  var replies = List<Reply>()
  replies.reserve(outcomes.size)
  for outcome in take outcomes {
    replies.push(match take outcome {
      :answered(answer) => :answered(answer)
      :refused(refusal) => :refused(refusal)
      :looked_up(:finding(finding)) => :looked_up(finding)
      :looked_up(:size(_)) => panic("a client's query gets a finding")
      :failed(failure) => :failed(failure)
    })
  }

  replies
}

// Returns how many names the reply would list if the request ran now, or none if it's not a kind
// of request that lists any.
pub fn listing_size(request: Request) -> Size? {
  (listing, max_size) = match request {
    :execute(:free(group)) => (Listing.members(group), max_mounts_per_number)
    :look_up(:who(number)) => (Listing.slaves(number), max_mounts_per_number)
    :look_up(:machines(after)) => (Listing.machines(after), pages.max_page_size)
    :look_up(:mounts(machine, after)) => (Listing.mounts(machine, after), pages.max_page_size)
    else => return none
  }

  lookup = Lookup.measure(listing)
  found = tasks.uncanceled(forever, () => state_machine.look_up(Engine, lookup)) catch _ {
    return max_size  // The disk is failing, but may be back when the request runs.
  }

  :size(size) = found else panic("measuring a listing gives its size")
  size
}

// A request adds one name at most to any listing, whether of members, slaves, mounts or machines.
pub fn may_lengthen_listings(request: Request) -> Bool {
  request is :execute(:join(_, _) | :slave(_, _) | :rename(_, _))
}

// When memory is short, only these commands are refused, so that agents can still make room.
fn may_grow(command: Command) -> Bool {
  match command {
    :create(_) | :join(_, _) | :slave(_, _) | :rename(_, _) => true
    :free(_) | :leave(_, _) | :unslave(_) | :drop(_, _) => false
  }
}

pub fn execute(edit keeper: Keeper, command: Command) -> Answer fails Refusal {
  // A panic here would end the server. Memory runs out long before any of these can happen.
  claim never panics except [
    pool.run_out_of_numbers,
    machines.run_out_of_stamps,
    sorted.SortedMap.count_one_more,
  ]

  claim succeeds == contract.is_allowed(old keeper, command)
  claim if fails refusal { contract.is_right_refusal(old keeper, command, refusal) }
  claim if fails { identical(keeper, old keeper) }
  claim if succeeds { contract.is_right_change(old keeper, command, keeper) }
  claim if succeeds { contract.has_right_stamps(old keeper, command, keeper) }
  claim if succeeds {
    contract.is_right_answer(old keeper, command, keeper, result)
  }

  claim safety.loses_no_number(old keeper, command, keeper)
  claim safety.makes_no_false_master(old keeper, keeper)
  claim safety.keeps_traces(old keeper, command, succeeds, keeper)
  claim if command is :rename(_, _) { safety.keeps_counts(old keeper, keeper) }
  claim if succeeds and command is :rename(mount, new_name) {
    safety.has_one_name(old keeper, mount, new_name)
      and safety.has_one_name(keeper, mount, new_name)
  }

  claim if succeeds { safety.restamps_recorded_mount(old keeper, command, keeper) }
  claim safety.restamps_gained_mounts(old keeper, keeper)
  claim safety.revives_no_stamp(old keeper, command, keeper)

  match command {
    :create(group) => :number(keeper.create(group))
    :free(group) => {
      number = keeper.free(group)
      :held_by(number, keeper.held_count(number))
    }
    :join(group, mount) => :number(keeper.join(group, mount))
    :leave(group, mount) => :members_left(keeper.leave(group, mount))
    :slave(group, mount) => :number(keeper.add_slave(group, mount))
    :unslave(mount) => {
      number = keeper.remove_slave(mount)
      :held_by(number, keeper.held_count(number))
    }
    :drop(machine, stamp) => :dropped(keeper.drop(machine, stamp))
    :rename(mount, new_name) => {
      keeper.rename(mount, new_name)
      :renamed(keeper.members.numbers.get(new_name), keeper.slaves.numbers.get(new_name))
    }
  }
}
