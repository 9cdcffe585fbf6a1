// The groups and their numbers, and the rules for changing them. Nothing here waits or uses a port.
import ./pool { Pool }
import ./terms { Name, Number }

// Why a command was refused.
pub type Refusal =
  | exists(Number)  // A live group already has that name, and this is its number.
  | no_group        // No live group has that name.

pub type Keeper {
  pub readonly groups: Map<Name, Number> = Map(),  // The live groups.
  // The group that each number in use was issued to.
  pub readonly owners: Map<Number, Name> = Map(),
  pool: Pool = Pool.new(),
}
  // **Unique numbers.** No two live groups share a number.
  claim every a, number_a in @groups {
    every b, number_b in @groups { a == b or number_a != number_b }
  }
  claim every group, number in @groups { @owners.get(number) == group }
  claim every number: Number { @owners.has(number) == @is_live(number) }
  claim every number: Number { @pool.is_taken(number) == @owners.has(number) }

pub fn Keeper.new() -> Keeper { Keeper {} }

pub spec fn Keeper.is_live(self, number: Number) -> Bool {
  any _, each in @groups { each == number }
}

// Creates a group, and returns its number.
pub fn Keeper.create(edit self, group: Name) -> Number fails Refusal {
  claim fails == (old @groups).has(group)
  claim if fails { identical(self, old self) }
  claim if succeeds { @groups.get(group) == result }
  claim every other: Name {
    other == group or @groups.get(other) == (old @groups).get(other)
  }

  // **Allocation.** It gets the smallest number that isn't live.
  claim if succeeds { not (old self).is_live(result) }
  claim if succeeds {
    every number: Number {
      if number < result { (old self).is_live(number) }
    }
  }

  if @groups.get(group) is some(number) { fail Refusal.exists(number) }
  number = @pool.smallest_free()
  @create_with_number(group, number)
  number
}

// Outside this module, it's only for restoring a snapshot.
pub fn Keeper.create_with_number(edit self, group: Name, number: Number) {
  require not @groups.has(group), not @owners.has(number)

  @pool.reserve(number)
  @owners[number] = group
  @groups[group] = number
}

// Ends a group, and returns the number that it had.
pub fn Keeper.free(edit self, group: Name) -> Number fails Refusal {
  claim succeeds == (old @groups).has(group)
  claim if fails { identical(self, old self) }
  claim if succeeds {
    (old @groups).get(group) == result and not @groups.has(group)
  }

  claim every other: Name {
    other == group or @groups.get(other) == (old @groups).get(other)
  }

  number = @groups.get(group) else fail Refusal.no_group
  _ = @groups.swap_remove(group)
  _ = @owners.swap_remove(number)
  @pool.release(number)
  number
}
