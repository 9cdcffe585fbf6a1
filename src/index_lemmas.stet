// Lemmas that the machines' index agrees with the members and slaves that it's an index of.
part of keeper

// A machine has a stamp just while it has mounts.
pub proof fn has_stamp_with_mounts(keeper: Keeper) {
  claim every machine: MachineName {
    (keeper.machines.stamp_of(machine) is not none) == keeper.has_machine(machine)
  } by {
    // No machine in the index is empty, so its first mount shows that it has one.
    if keeper.machines.by_name.get(machine) is some(found) {
      mount = found.mounts.entries()[0].key
      prove keeper.machines.lists(machine, mount)
    }
  }
}

pub proof fn index_has_right_mounts(keeper: Keeper, machine: MachineName) {
  claim every mount: Name {
    keeper.machines.lists(machine, mount)
      == (keeper.has_mount(mount) and machine_of(mount) == machine)
  }
}

pub proof fn index_has_right_count(keeper: Keeper, machine: MachineName) {
  claim keeper.machines.mount_count(machine) == keeper.mounts_on(machine).size

  // `mounts_on` has the same mounts as the index.
  index_has_right_mounts(keeper, machine)
  mounts = keeper.mounts_on(machine)
  prove every mount: Name { mounts.has(mount) == keeper.machines.lists(machine, mount) }

  // It has none twice, since a Map's keys differ, and it only takes slaves that aren't members.
  prove mounts.all_distinct(mount => mount) by {
    members = keeper.members.numbers.entry_list().map(entry => entry.key)
    slaves = keeper.slaves.numbers.entry_list().map(entry => entry.key)
    prove members.all_distinct(mount => mount)
    prove slaves.all_distinct(mount => mount)
    first = members.filter(mount => machine_of(mount) == machine)
    rest =
      slaves.filter(mount => machine_of(mount) == machine and not keeper.members.numbers.has(mount))
    prove first.all_distinct(mount => mount)
    prove rest.all_distinct(mount => mount)
    prove every mount in first { keeper.members.numbers.has(mount) }
    prove every mount in rest { not keeper.members.numbers.has(mount) }
  }

  // Nor does the index, so neither list can be longer than the other.
  if keeper.machines.by_name.get(machine) is some(found) {
    found.mounts.size_counts_entries()
    found.mounts.is_ascending_when_valid()
    indexed = found.mounts.entries().map(entry => entry.key)
    pigeonhole(indexed, mount => mount, mounts)
    pigeonhole(mounts, mount => mount, indexed)
  } else {
    // If there were a first mount, the index would have its machine.
    prove mounts.size == 0 or mounts.has(mounts[0])
  }
}
