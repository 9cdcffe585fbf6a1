// Runs the Keeper as a state machine, which saves each command before it's answered.
import bytes { Bytes }
import error
import server/state_machine
import ./keeper { Keeper, Refusal }
import ./terms { Name, Number }

pub type Command = create(group: Name) | free(group: Name)
pub Command is Bytes

pub type Answer = number(Number)

pub type Request = state_machine.Call<Command, ()>
pub type Reply = state_machine.Reply<Answer, Refusal, ()>

pub shared port Engine = state_machine.Machine<State, Command, (), Answer, Refusal, ()>

pub type State { keeper: Keeper = Keeper.new() }

// Loads what's saved in `folder`, and takes requests for as long as `serve` runs.
pub fn run(folder: Path, serve: concurrent fn() fails error.Error) {
  state_machine.run(
    Engine,
    folder,
    () => State {},
    execute: (state, command) => execute(edit state.keeper, command),
    look_up: (_, _) => (),
    serve: serve,
  )
}

// Runs the requests in order, and returns their replies once they're on disk.
pub fn submit(take requests: List<Request>) -> List<Reply> {
  state_machine.call_all(Engine, requests)
}

pub fn execute(edit keeper: Keeper, command: Command) -> Answer fails Refusal {
  match command {
    :create(group) => :number(keeper.create(group))
    :free(group) => :number(keeper.free(group))
  }
}

// ## Snapshots

type SnapshotRow = group(group: Name, number: Number)
SnapshotRow is Bytes

State is state_machine.InRows {
  Row = SnapshotRow

  fn each_row(self, save: fn(take SnapshotRow)) {
    for group, number in @keeper.groups { save(:group(group, number)) }
  }

  fn restore(edit self, row: SnapshotRow) {
    :group(group, number) = row
    @keeper.create_with_number(group, number)
  }
}
