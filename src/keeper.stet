// The groups and their numbers, and the rules for changing them. Nothing here waits or uses a port.
import ./terms { Name, Number }

// Why a command was refused. A refused command changes nothing.
pub type Refusal =
  | exists(Number)  // A live group already has that name, and this is its number.

pub type Keeper {
  pub readonly groups: Map<Name, Number> = Map(),  // The live groups.
}

pub fn Keeper.new() -> Keeper { Keeper {} }

// Creates a group, and returns its number.
pub fn Keeper.create(edit self, group: Name) -> Number fails Refusal {
  if @groups.get(group) is some(number) { fail Refusal.exists(number) }
  number = @groups.size + 1
  @groups[group] = number
  number
}
