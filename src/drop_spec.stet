// What holds after each mount that a DROP removes, for the proof of `Keeper.drop`. contract.stet
// has what a whole DROP does.
part of keeper

// True if only some of the machine's mounts are gone, and the groups that those left empty.
spec fn is_partly_dropped(before: Keeper, machine: MachineName, after: Keeper) -> Bool {
  loses_only(before.members.numbers, machine, after.members.numbers)
    and loses_only(before.slaves.numbers, machine, after.slaves.numbers)
    and frees_emptied_groups(before, after)
    and keeps_stamps(before.machines, after.machines)
    and only_shrinks(before, after)
    and every number: Number {
      links_to(after.members.numbers, number) <= links_to(before.members.numbers, number)
    }
}

// True if no group or number was added.
spec fn only_shrinks(before: Keeper, after: Keeper) -> Bool {
  after.groups.size <= before.groups.size
    and after.owners.size <= before.owners.size
    and every number: Number {
      not after.owners.has(number) or after.owners.get(number) == before.owners.get(number)
    }
}

// True if no link was added or changed, and each that's gone was from a mount of this machine.
spec fn loses_only(
  before: Map<Name, Number>,
  machine: MachineName,
  after: Map<Name, Number>,
) -> Bool {
  every mount: Name {
    after.get(mount) == before.get(mount) or (machine_of(mount) == machine and not after.has(mount))
  }
}

// True if the groups that lost their last member are gone, and all the others are as they were.
spec fn frees_emptied_groups(before: Keeper, after: Keeper) -> Bool {
  every group: Name {
    if before.groups.get(group) is some(number)
        and links_to(before.members.numbers, number) > 0
        and links_to(after.members.numbers, number) == 0 {
      not after.groups.has(group)
    } else {
      after.groups.get(group) == before.groups.get(group)
    }
  }
}
