// The questions that operators can ask.
import ./keeper { Keeper, has_stamp_with_mounts, index_has_right_count, index_has_right_mounts }
import ./links { links_to }
import ./pages
import ./terms { MachineName, Name, Number, Stamp, machine_of }

pub type Query =
  | who(Number)
  | trace(mount: Name)
  | machines(after: MachineName?)
  | mounts(machine: MachineName, after: Name?)

pub type Finding =
  | unused
  | in_use(Usage)
  | mount(shared: Number?, master: Number?)
  | machines(total: Size, page: List<ListedMachine>)
  | mounts(total: Size, stamp: Stamp, page: List<ListedMount>)
  | no_machine

// What names a number. If its group isn't live, the slaves are why it's still held.
pub data Usage { group: Name, is_live: Bool, member_count: Size, slaves: List<Slave> }

// A slave may also be a member of a group, to which it passes on what its master sends.
pub data Slave { mount: Name, group: Name? }

pub data ListedMachine { name: MachineName, mount_count: Size }
pub data ListedMount { name: Name, shared: Number?, master: Number? }

pub fn look_up(keeper: Keeper, query: Query) -> Finding {
  claim never panics
  claim match query {
    :who(number) => if keeper.is_in_use(number) {
      result is :in_use(found) and describes(keeper, number, found)
    } else {
      result is :unused
    }
    :trace(mount) => {
      result is :mount(shared, master)
        and shared == keeper.members.numbers.get(mount)
        and master == keeper.slaves.numbers.get(mount)
    }
    :machines(after) => lists_machines(keeper, after, result)
    :mounts(machine, after) => lists_mounts(keeper, machine, after, result)
  }

  match query {
    :who(number) => :in_use(usage(keeper, number) else return :unused)
    :trace(mount) => :mount(keeper.members.numbers.get(mount), keeper.slaves.numbers.get(mount))
    :machines(after) => list_machines(keeper, after)
    :mounts(machine, after) => list_mounts(keeper, machine, after)
  }
}

spec fn describes(keeper: Keeper, number: Number, found: Usage) -> Bool {
  keeper.owners.get(number) == found.group
    and found.is_live == keeper.is_live(number)
    and found.is_live == (keeper.groups.get(found.group) == number)
    and found.member_count == links_to(keeper.members.numbers, number)
    and lists_slaves(keeper, number, found.slaves)
    and every slave in found.slaves { has_right_group(keeper, slave) }
}

// **Explaining a hold.** It lists all the slaves that name the number, and no others.
spec fn lists_slaves(keeper: Keeper, number: Number, slaves: [Slave]) -> Bool {
  slaves.size == links_to(keeper.slaves.numbers, number) and every mount: Name {
    slaves.any(slave => slave.mount == mount) == (keeper.slaves.numbers.get(mount) == number)
  }
}

spec fn has_right_group(keeper: Keeper, slave: Slave) -> Bool {
  match keeper.members.numbers.get(slave.mount) {
    some(number) => slave.group is some(group) and keeper.groups.get(group) == number
    none => slave.group is none
  }
}

fn usage(keeper: Keeper, number: Number) -> Usage? {
  claim (result is not none) == keeper.is_in_use(number)
  claim if result is some(found) { describes(keeper, number, found) }

  Usage {
    group: try keeper.owners.get(number),
    is_live: keeper.live_group(number) is not none,
    member_count: keeper.members.count(number),
    slaves: keeper.slaves.list(number)
      .map(mount => Slave { mount, group: group_of(keeper, mount) }),
  }
}

fn group_of(keeper: Keeper, mount: Name) -> Name? {
  keeper.live_group(try keeper.members.numbers.get(mount))
}

// ## Machines

// The index has just the machines that have mounts, so its size is their number.
spec fn lists_machines(keeper: Keeper, after: MachineName?, finding: Finding) -> Bool {
  by_name = keeper.machines.by_name
  finding is :machines(total, page)
    and (every name: MachineName { by_name.has(name) == keeper.has_machine(name) })
    and total == by_name.size
    and pages.is_page(by_name, after, page.map(machine => machine.name))
    and every machine in page { machine.mount_count == keeper.mounts_on(machine.name).size }
}

// **Listing a machine.** It pages through just the machine's mounts that TRACE finds, as it finds
// them.
spec fn lists_mounts(keeper: Keeper, machine: MachineName, after: Name?, finding: Finding) -> Bool {
  if not keeper.has_machine(machine) { return finding is :no_machine }
  finding is :mounts(total, stamp, page)
    and keeper.machines.by_name.get(machine) is some(found)
    and (every name: Name {
      found.mounts.has(name) == (keeper.has_mount(name) and machine_of(name) == machine)
    })
    and total == keeper.mounts_on(machine).size
    and keeper.machines.stamp_of(machine) == stamp
    and pages.is_page(found.mounts, after, page.map(mount => mount.name))
    and every mount in page {
      mount.shared == keeper.members.numbers.get(mount.name)
        and mount.master == keeper.slaves.numbers.get(mount.name)
    }
}

fn list_machines(keeper: Keeper, after: MachineName?) -> Finding {
  claim lists_machines(keeper, after, result)

  // The index has the right machines, and the right count for each.
  proof has_stamp_with_mounts(keeper)
  prove every name: MachineName {
    keeper.machines.mount_count(name) == keeper.mounts_on(name).size
  } by {
    index_has_right_count(keeper, name)
  }

  by_name = keeper.machines.by_name
  page = pages.names(by_name, after)
    .map(name => ListedMachine { name, mount_count: keeper.machines.mount_count(name) })

  :machines(by_name.size, page)
}

fn list_mounts(keeper: Keeper, machine: MachineName, after: Name?) -> Finding {
  claim lists_mounts(keeper, machine, after, result)

  // The code reads the index, and the claim is about the members and slaves themselves.
  proof has_stamp_with_mounts(keeper)
  proof index_has_right_mounts(keeper, machine)
  proof index_has_right_count(keeper, machine)
  found = keeper.machines.by_name.get(machine) else return :no_machine
  page = pages.names(found.mounts, after).map(name => ListedMount {
    name,
    shared: keeper.members.numbers.get(name),
    master: keeper.slaves.numbers.get(name),
  })

  :mounts(found.mounts.size, found.stamp, page)
}
