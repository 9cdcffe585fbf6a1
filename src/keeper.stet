// The groups and their numbers, and the rules for changing them. Nothing here waits or uses a port.
part drop_spec, index_lemmas

import ./links { Links, is_renamed, links_to }
import ./machines { Machines, StampCount, keeps_machines, keeps_stamps, restamps }
import ./peak { Peak }
import ./pool { Pool }
import ./terms { MachineName, Name, Number, Stamp, machine_of, max_mounts_per_number, same_except }

// Why a command was refused.
pub type Refusal =
  | exists(Number)           // A live group already has that name, and this is its number.
  | no_group                 // No live group has that name.
  | has_members(List<Name>)  // The group can't be freed, because these mounts are its members.
  | other_group(Number)      // The mount is a member of another group, which has this number.
  | not_member               // The mount isn't a member of that group.
  | other_master(Number)     // The mount is a slave already, and this is its master's number.
  | not_slave                // The mount isn't a slave.
  | full                     // The group has as many members, or slaves, as it may.
  | no_machine               // No mount of that machine is a member or a slave.
  | stale                    // That isn't the machine's stamp now.
  | no_mount                 // The mount is neither a member nor a slave.
  | taken                    // A member or a slave already has that name.

// How many mounts a DROP removed, how many groups it freed, and how many numbers it made available.
pub data Dropped { mounts: Size, freed: Size, released: Size }

pub type Keeper {
  pub readonly groups: Map<Name, Number> = Map(),  // The live groups.
  // The group that each live or held number was issued to. That group may have been freed since,
  // and another may now have its name.
  pub readonly owners: Map<Number, Name> = Map(),
  pub readonly members: Links = Links.new(),  // Each shared mount, and its group's number.
  pub readonly slaves: Links = Links.new(),   // Each slave mount, and its master's number.
  pub readonly machines: Machines = Machines.new(),
  pool: Pool = Pool.new(),
  groups_peak: Peak = Peak.new(),
  owners_peak: Peak = Peak.new(),
}
  // **Unique numbers.** No two live groups share a number.
  claim every a, number_a in @groups {
    every b, number_b in @groups { a == b or number_a != number_b }
  }
  // **No orphans.** Every member's group is live.
  claim every _, number in @members.numbers { @is_live(number) }
  claim every number: Number { links_to(@members.numbers, number) <= max_mounts_per_number }
  claim every number: Number { links_to(@slaves.numbers, number) <= max_mounts_per_number }
  claim every group, number in @groups { @owners.get(number) == group }
  claim every number: Number { @owners.has(number) == @is_in_use(number) }
  claim every number: Number { @pool.is_taken(number) == @owners.has(number) }
  // **Machines.** The index has just the members and slaves that are on some machine.
  claim every mount: Name {
    @machines.has(mount) == (@has_mount(mount) and machine_of(mount) is not none)
  }
  // **Lasting names.** While a number is live or held, it keeps the name that it was issued under.
  claim every method {
    every number, group in old @owners {
      if @is_in_use(number) { @owners.get(number) == group }
    }
  }

pub fn Keeper.new() -> Keeper { Keeper {} }

pub spec fn Keeper.is_live(self, number: Number) -> Bool {
  any _, each in @groups { each == number }
}

pub spec fn Keeper.is_held(self, number: Number) -> Bool {
  any _, master in @slaves.numbers { master == number }
}

pub spec fn Keeper.is_in_use(self, number: Number) -> Bool { @is_live(number) or @is_held(number) }

pub spec fn Keeper.has_mount(self, mount: Name) -> Bool {
  @members.numbers.has(mount) or @slaves.numbers.has(mount)
}

pub spec fn Keeper.has_machine(self, machine: MachineName) -> Bool {
  any mount: Name { @has_mount(mount) and machine_of(mount) == machine }
}

// The machine's mounts, found without its index. One that's a member and a slave is here once.
pub spec fn Keeper.mounts_on(self, machine: MachineName) -> [Name] {
  members = @members.numbers.entry_list().map(entry => entry.key)
  slaves = @slaves.numbers.entry_list().map(entry => entry.key)
  members.filter(mount => machine_of(mount) == machine)
    + slaves.filter(mount => machine_of(mount) == machine and not @members.numbers.has(mount))
}

// Returns the name of the live group that has this number.
pub fn Keeper.live_group(self, number: Number) -> read Name? {
  claim (result is not none) == @is_live(number)
  claim if result is some(group) { @groups.get(group) == number }

  owner = try @owners.get(number)
  if @groups.get(owner) == number { owner } else { none }
}

pub fn Keeper.held_count(self, number: Number) -> Size {
  // **Holds.** The count is the number of slaves that name it, and it's held while there are any.
  claim result == @slaves.numbers.values().count(master => master == number)
  claim (result > 0) == @is_held(number)

  @slaves.count(number)
}

// ## Groups

// Creates a group, and returns its number.
pub fn Keeper.create(edit self, group: Name) -> Number fails Refusal {
  claim fails == (old @groups).has(group)
  claim if fails { identical(self, old self) }
  claim if succeeds { @groups.get(group) == result }
  claim same_except(group, old @groups, @groups)
  claim identical(@members, old @members) and identical(@slaves, old @slaves)

  // **Allocation.** It gets the smallest number that is neither live nor held.
  claim if succeeds { not (old self).is_in_use(result) }
  claim if succeeds {
    every number: Number {
      if number < result { (old self).is_in_use(number) }
    }
  }

  // **No false masters.** No slave is ever traced to a group that was created after it.
  claim if succeeds {
    every _, master in @slaves.numbers { master != result }
  }

  if @groups.get(group) is some(number) { fail Refusal.exists(number) }
  number = @pool.smallest_free()
  @create_with_number(group, number)
  number
}

// Outside this module, it's only for restoring a snapshot.
pub fn Keeper.create_with_number(edit self, group: Name, number: Number) {
  require not @groups.has(group), not @owners.has(number)

  @pool.reserve(number)
  @owners[number] = group
  @groups[group] = number
}

// Ends a group, and returns the number that it had. That stays held if any slave names it.
pub fn Keeper.free(edit self, group: Name) -> Number fails Refusal {
  // **Freeing.** A live group is freed exactly if it has no members, and a refusal lists them.
  claim match (old @groups).get(group) {
    none => fails :no_group
    some(number) => if links_to(old @members.numbers, number) == 0 {
      succeeds
    } else {
      fails :has_members(listed)
        and listed.size == links_to(@members.numbers, number)
        and every mount: Name { listed.has(mount) == (@members.numbers.get(mount) == number) }
    }
  }

  claim if fails { identical(self, old self) }
  claim if succeeds {
    (old @groups).get(group) == result and not @groups.has(group)
  }

  claim same_except(group, old @groups, @groups)
  claim identical(@members, old @members) and identical(@slaves, old @slaves)
  claim identical(@machines, old @machines) and only_shrinks(old self, self)

  number = @groups.get(group) else fail Refusal.no_group
  if @members.count(number) > 0 { fail Refusal.has_members(@members.list(number)) }
  _ = @groups.swap_remove(group)
  @groups_peak.trim_map(edit @groups)
  if @slaves.count(number) == 0 { release(edit @owners, edit @owners_peak, edit @pool, number) }
  number
}

// Makes a number available again, once it's neither live nor held.
fn release(edit owners: Map<Number, Name>, edit peak: Peak, edit pool: Pool, number: Number) {
  _ = owners.swap_remove(number)
  peak.trim_map(edit owners)
  pool.release(number)
}

// ## Members

// Makes a mount a member of a group, unless it's one already, and returns the group's number.
pub fn Keeper.join(edit self, group: Name, mount: Name) -> Number fails Refusal {
  claim succeeds
    == ((old @groups).get(group) is some(number) and can_link(old @members, mount, number))
  claim if fails { identical(self, old self) }
  claim if succeeds {
    @groups.get(group) == result and @members.numbers.get(mount) == result
  }

  claim if succeeds {
    restamps(old @machines, mount, @machines) and keeps_machines(old @machines, @machines)
  }

  claim same_except(mount, old @members.numbers, @members.numbers)
  claim identical(@groups, old @groups) and identical(@slaves, old @slaves)

  number = @groups.get(group) else fail Refusal.no_group
  if @members.numbers.get(mount) is some(current) {
    if current != number { fail Refusal.other_group(current) }
  } else {
    if @members.count(number) >= max_mounts_per_number { fail Refusal.full }
    @members.add(mount, number)
  }

  @machines.record(mount)
  number
}

// Takes a mount out of a group, and returns how many members are left.
pub fn Keeper.leave(edit self, group: Name, mount: Name) -> Size fails Refusal {
  claim succeeds
    == ((old @groups).get(group) is some(number) and (old @members.numbers).get(mount) == number)
  claim if fails { identical(self, old self) }
  claim if succeeds {
    not @members.numbers.has(mount) and result == links_to(@members.numbers, @groups[group])
  }

  claim if succeeds {
    every number: Number {
      number == @groups[group]
        or links_to(@members.numbers, number) == links_to(old @members.numbers, number)
    }
  }

  claim identical(@owners, old @owners)
  claim keeps_stamps(old @machines, @machines)
  claim same_except(mount, old @members.numbers, @members.numbers)
  claim identical(@groups, old @groups) and identical(@slaves, old @slaves)

  number = @groups.get(group) else fail Refusal.no_group
  if @members.numbers.get(mount) != number { fail Refusal.not_member }
  @members.remove(mount)
  if not @slaves.numbers.has(mount) { @machines.remove(mount) }
  @members.count(number)
}

// ## Slaves

// Makes a mount a slave of a live group, unless it's one already, and returns the group's number.
pub fn Keeper.add_slave(edit self, group: Name, mount: Name) -> Number fails Refusal {
  claim succeeds
    == ((old @groups).get(group) is some(number) and can_link(old @slaves, mount, number))
  claim if fails { identical(self, old self) }
  claim if succeeds {
    @groups.get(group) == result and @slaves.numbers.get(mount) == result
  }

  claim if succeeds {
    restamps(old @machines, mount, @machines) and keeps_machines(old @machines, @machines)
  }

  claim same_except(mount, old @slaves.numbers, @slaves.numbers)
  claim identical(@groups, old @groups) and identical(@members, old @members)

  number = @groups.get(group) else fail Refusal.no_group
  if @slaves.numbers.get(mount) is some(current) {
    if current != number { fail Refusal.other_master(current) }
  } else {
    if @slaves.count(number) >= max_mounts_per_number { fail Refusal.full }
    @slaves.add(mount, number)
  }

  @machines.record(mount)
  number
}

// Forgets a slave, and returns the number that it named.
pub fn Keeper.remove_slave(edit self, mount: Name) -> Number fails Refusal {
  claim succeeds == (old @slaves.numbers).has(mount)
  claim if fails { identical(self, old self) }
  claim if succeeds {
    (old @slaves.numbers).get(mount) == result and not @slaves.numbers.has(mount)
  }

  claim keeps_stamps(old @machines, @machines) and only_shrinks(old self, self)
  claim same_except(mount, old @slaves.numbers, @slaves.numbers)
  claim identical(@groups, old @groups) and identical(@members, old @members)

  number = @slaves.numbers.get(mount) else fail Refusal.not_slave
  is_last_use = @held_count(number) == 1 and @live_group(number) is none
  @slaves.remove(mount)
  if not @members.numbers.has(mount) { @machines.remove(mount) }
  if is_last_use { release(edit @owners, edit @owners_peak, edit @pool, number) }
  number
}

// True if the mount has this link already, or has none and the number has room for another.
spec fn can_link(links: Links, mount: Name, number: Number) -> Bool {
  match links.numbers.get(mount) {
    some(current) => current == number
    none => links_to(links.numbers, number) < max_mounts_per_number
  }
}

// ## Renaming

// Gives a mount a new name, with the same group and the same master.
pub fn Keeper.rename(edit self, mount: Name, new_name: Name) fails Refusal {
  claim succeeds == ((old self).has_mount(mount) and not (old self).has_mount(new_name))
  claim if fails { identical(self, old self) }
  claim if succeeds {
    is_renamed(old @members.numbers, mount, new_name, @members.numbers)
      and is_renamed(old @slaves.numbers, mount, new_name, @slaves.numbers)
  }

  claim if succeeds { restamps(old @machines, new_name, @machines) }
  claim identical(@groups, old @groups) and identical(@owners, old @owners)
  claim every number: Number {
    links_to(@members.numbers, number) == links_to(old @members.numbers, number)
      and links_to(@slaves.numbers, number) == links_to(old @slaves.numbers, number)
  }

  if not @members.numbers.has(mount) and not @slaves.numbers.has(mount) { fail Refusal.no_mount }
  if @members.numbers.has(new_name) or @slaves.numbers.has(new_name) { fail Refusal.taken }

  @members.rename(mount, new_name)
  @slaves.rename(mount, new_name)
  @machines.remove(mount)
  @machines.record(new_name)  // The new stamp keeps a late DROP from removing the mount.

  // No hold begins or ends, since each number has as many slaves as before. The step mentions
  // `count` for its claim that a count is over 0 just when some mount has that number.
  prove every number: Number { @is_held(number) == (old self).is_held(number) } by {
    prove @slaves.count(number) == (old @slaves).count(number)
  }
}

// ## Machines

// Removes all of a machine's mounts, and frees the groups that lose their last member.
pub fn Keeper.drop(edit self, machine: MachineName, stamp: Stamp) -> Dropped fails Refusal {
  claim succeeds == ((old @machines).stamp_of(machine) == stamp)
  claim if fails { identical(self, old self) }
  claim if succeeds {
    is_partly_dropped(old self, machine, self) and not @has_machine(machine)
  }

  claim if succeeds {
    every number: Number {
      (links_to(@members.numbers, number) == 0) == every mount, each in old @members.numbers {
        each != number or machine_of(mount) == machine
      }
    }
  }

  claim every group, number in @groups { (old @groups).get(group) == number }
  claim if fails refusal {
    refusal == if @has_machine(machine) { Refusal.stale } else { Refusal.no_machine }
  }

  claim if succeeds {
    result.mounts == (old self).mounts_on(machine).size
      and result.freed == old @groups.size - @groups.size
      and result.released == old @owners.size - @owners.size
  }

  // The code reads the index, and the claims are about the members and slaves themselves.
  proof has_stamp_with_mounts(self)
  proof index_has_right_count(self, machine)
  current = @machines.stamp_of(machine) else fail Refusal.no_machine
  if stamp != current { fail Refusal.stale }

  mounts = @machines.mount_count(machine)
  group_count = @groups.size
  number_count = @owners.size

  // Memory may be short, so this makes no list of the mounts.
  while @machines.last_mount(machine) is some(mount) {
    invariant is_partly_dropped(old self, machine, self)

    @drop_mount(mount) catch _ { panic("nothing stops a mount from being removed") }
  }

  // The index has none of the machine's mounts left, so no member or slave is on it.
  prove every mount: Name { machine_of(mount) != machine or not @has_mount(mount) }

  // That tells which groups have no members left. As in `rename`, the step only mentions `count`
  // for its claim.
  prove every number: Number {
    (links_to(@members.numbers, number) > 0) == any _, each in @members.numbers { each == number }
  } by {
    prove @members.count(number) >= 0
  }

  Dropped { mounts, freed: group_count - @groups.size, released: number_count - @owners.size }
}

// Does what the mount's agent would have done.
fn Keeper.drop_mount(edit self, mount: Name) fails Refusal {
  claim succeeds and not @has_mount(mount)
  claim same_except(mount, old @members.numbers, @members.numbers)
  claim same_except(mount, old @slaves.numbers, @slaves.numbers)
  claim frees_emptied_groups(old self, self)
  claim keeps_stamps(old @machines, @machines)
  claim only_shrinks(old self, self)
  claim every number: Number {
    links_to(@members.numbers, number) <= links_to(old @members.numbers, number)
  }

  if @slaves.numbers.has(mount) { _ = @remove_slave(mount) }
  number = @members.numbers.get(mount) else return
  group = @owners[number]
  if @leave(group, mount) == 0 { _ = @free(group) }
}

// ## Restoring a snapshot

// These two return false if its rows disagree.
pub fn Keeper.restore_stamp(edit self, machine: MachineName, stamp: Stamp) -> Bool {
  @machines.restore_stamp(machine, stamp)
}

pub fn Keeper.restore_last_stamp(edit self, last_stamp: StampCount) -> Bool {
  @machines.restore_last_stamp(last_stamp)
}
