// What each command has to do, as README.md describes it. `engine.execute` is proved against this.
// It's written from the groups, numbers in use, members, slaves and stamps alone, and uses none of
// the counts or indexes.
import ./engine { Answer, Command }
import ./keeper { Keeper, Refusal }
import ./links { is_renamed, links_to }
import ./machines { keeps_machines, keeps_stamps, restamps }
import ./terms { MachineName, Name, Number, machine_of, same_except }

// README.md's limit. It's written out again so that a slip in the code's constant is caught.
const promised_mounts_per_number = 100_000

pub spec fn is_allowed(keeper: Keeper, command: Command) -> Bool {
  members = keeper.members.numbers
  slaves = keeper.slaves.numbers
  match command {
    :create(group) => not keeper.groups.has(group)
    :free(group) => keeper.groups.get(group) is some(number) and links_to(members, number) == 0
    :join(group, mount) => {
      keeper.groups.get(group) is some(number) and may_link(members, mount, number)
    }
    :leave(group, mount) =>
      keeper.groups.get(group) is some(number) and members.get(mount) == number
    :slave(group, mount) => {
      keeper.groups.get(group) is some(number) and may_link(slaves, mount, number)
    }
    :unslave(mount) => slaves.has(mount)
    :drop(machine, stamp) => keeper.machines.stamp_of(machine) == stamp
    :rename(mount, new_name) => keeper.has_mount(mount) and not keeper.has_mount(new_name)
  }
}

spec fn may_link(links: Map<Name, Number>, mount: Name, number: Number) -> Bool {
  links.get(mount) == number
    or (not links.has(mount) and links_to(links, number) < promised_mounts_per_number)
}

// The reason for refusing a command that isn't allowed.
pub spec fn is_right_refusal(keeper: Keeper, command: Command, refusal: Refusal) -> Bool {
  match command {
    :create(group) => refusal is :exists(number) and keeper.groups.get(group) == number
    :free(group) => match keeper.groups.get(group) {
      none => refusal is :no_group
      some(number) => refusal is :has_members(listed)
        and listed.size == links_to(keeper.members.numbers, number)
        and every mount: Name {
          listed.has(mount) == (keeper.members.numbers.get(mount) == number)
        }
    }
    :join(group, _) | :leave(group, _) | :slave(group, _) if not keeper.groups.has(group) => {
      refusal is :no_group
    }
    :join(_, mount) => match keeper.members.numbers.get(mount) {
      some(current) => refusal == :other_group(current)
      none => refusal is :full
    }
    :leave(_, _) => refusal is :not_member
    :slave(_, mount) => match keeper.slaves.numbers.get(mount) {
      some(current) => refusal == :other_master(current)
      none => refusal is :full
    }
    :unslave(_) => refusal is :not_slave
    :drop(machine, _) => if keeper.has_machine(machine) {
      refusal is :stale
    } else {
      refusal is :no_machine
    }
    :rename(mount, _) => if keeper.has_mount(mount) {
      refusal is :taken
    } else {
      refusal is :no_mount
    }
  }
}

// What a command that succeeded does to the state. Everything else stays as it was.
pub spec fn is_right_change(before: Keeper, command: Command, after: Keeper) -> Bool {
  match command {
    :create(group) => {
      after.groups.get(group) is some(number)
        and is_smallest_free(before, number)
        and changes_only_group(before, group, after)
    }
    :free(group) => not after.groups.has(group) and changes_only_group(before, group, after)
    :join(group, mount) => {
      after.members.numbers.get(mount) == before.groups.get(group)
        and changes_only_member(before, mount, after)
    }
    :leave(_, mount) => {
      not after.members.numbers.has(mount) and changes_only_member(before, mount, after)
    }
    :slave(group, mount) => {
      after.slaves.numbers.get(mount) == before.groups.get(group)
        and changes_only_slave(before, mount, after)
    }
    :unslave(mount) => {
      not after.slaves.numbers.has(mount) and changes_only_slave(before, mount, after)
    }
    :drop(machine, _) => {
      drops_links(before.members.numbers, machine, after.members.numbers)
        and drops_links(before.slaves.numbers, machine, after.slaves.numbers)
        and every group: Name {
          if before.groups.get(group) is some(number) and has_all_members(before, machine, number) {
            not after.groups.has(group)
          } else {
            after.groups.get(group) == before.groups.get(group)
          }
        }
    }
    :rename(mount, new_name) => {
      is_renamed(before.members.numbers, mount, new_name, after.members.numbers)
        and is_renamed(before.slaves.numbers, mount, new_name, after.slaves.numbers)
        and identical(after.groups, before.groups)
    }
  }
}

spec fn drops_links(
  before: Map<Name, Number>,
  machine: MachineName,
  after: Map<Name, Number>,
) -> Bool {
  every mount: Name {
    if machine_of(mount) == machine {
      not after.has(mount)
    } else {
      after.get(mount) == before.get(mount)
    }
  }
}

// True if the number's group has members, and they're all on this machine.
pub spec fn has_all_members(keeper: Keeper, machine: MachineName, number: Number) -> Bool {
  links_to(keeper.members.numbers, number) > 0 and every mount, each in keeper.members.numbers {
    each != number or machine_of(mount) == machine
  }
}

// What a command that succeeded does to the stamps. A machine has one just while it has mounts.
pub spec fn has_right_stamps(before: Keeper, command: Command, after: Keeper) -> Bool {
  match command {
    :join(_, mount) | :slave(_, mount) => {
      restamps(before.machines, mount, after.machines)
        and keeps_machines(before.machines, after.machines)
    }
    :rename(_, new_name) => restamps(before.machines, new_name, after.machines)
    :create(_) | :free(_) | :leave(_, _) | :unslave(_) | :drop(_, _) => {
      keeps_stamps(before.machines, after.machines)
    }
  }
}

spec fn is_smallest_free(keeper: Keeper, number: Number) -> Bool {
  not keeper.is_in_use(number) and every smaller: Number {
    if smaller < number { keeper.is_in_use(smaller) }
  }
}

spec fn changes_only_group(before: Keeper, group: Name, after: Keeper) -> Bool {
  same_except(group, before.groups, after.groups)
    and identical(after.members, before.members)
    and identical(after.slaves, before.slaves)
}

spec fn changes_only_member(before: Keeper, mount: Name, after: Keeper) -> Bool {
  same_except(mount, before.members.numbers, after.members.numbers)
    and identical(after.groups, before.groups)
    and identical(after.slaves, before.slaves)
}

spec fn changes_only_slave(before: Keeper, mount: Name, after: Keeper) -> Bool {
  same_except(mount, before.slaves.numbers, after.slaves.numbers)
    and identical(after.groups, before.groups)
    and identical(after.members, before.members)
}

// What follows `OK`. A count is of the state that the command left.
pub spec fn is_right_answer(
  before: Keeper,
  command: Command,
  after: Keeper,
  answer: Answer,
) -> Bool {
  match command {
    :create(group) | :join(group, _) | :slave(group, _) => {
      answer is :number(number) and after.groups.get(group) == number
    }
    :leave(group, _) => {
      answer is :members_left(count)
        and after.groups.get(group) is some(number)
        and count == links_to(after.members.numbers, number)
    }
    :free(group) => {
      answer is :held_by(number, count)
        and before.groups.get(group) == number
        and count == links_to(after.slaves.numbers, number)
    }
    :unslave(mount) => {
      answer is :held_by(number, count)
        and before.slaves.numbers.get(mount) == number
        and count == links_to(after.slaves.numbers, number)
    }
    :drop(machine, _) => {
      answer is :dropped(dropped)
        and dropped.mounts == before.mounts_on(machine).size
        and dropped.freed == before.groups.size - after.groups.size
        and dropped.released == before.owners.size - after.owners.size
    }
    :rename(_, new_name) => {
      answer is :renamed(shared, master)
        and shared == after.members.numbers.get(new_name)
        and master == after.slaves.numbers.get(new_name)
    }
  }
}
