// The harm that no command may do, whether it succeeds or is refused. `engine.execute` is proved
// against this. contract.stet restates the rules, and this says what would hurt if a rule were
// wrong.
import ./contract { has_all_members }
import ./engine { Command }
import ./keeper { Keeper }
import ./links { links_to }
import ./terms { MachineName, Name, Number, Stamp, machine_of }

// **No lost numbers.** A group's number stays its own until that group is freed with no members, or
// a DROP removes them all.
pub spec fn loses_no_number(before: Keeper, command: Command, after: Keeper) -> Bool {
  every group, number in before.groups {
    after.groups.get(group) == number
      or (command == :free(group) and every _, each in after.members.numbers { each != number })
      or (command is :drop(machine, _) and has_all_members(before, machine, number))
  }
}

// **No false masters.** A held number that isn't live never becomes some group's number.
pub spec fn makes_no_false_master(before: Keeper, after: Keeper) -> Bool {
  every _, master in before.slaves.numbers {
    if after.is_live(master) { before.is_live(master) }
  }
}

// **Tracing.** Until its own UNSLAVE, or its machine's DROP, a slave leads to the same number and
// the same group's name. After a RENAME, its new name does.
pub spec fn keeps_traces(before: Keeper, command: Command, is_done: Bool, after: Keeper) -> Bool {
  every mount, master in before.slaves.numbers {
    name = if is_done and command is :rename(renamed, new_name) and renamed == mount {
      new_name
    } else {
      mount
    }

    command == :unslave(mount)
      or (command is :drop(machine, _) and machine_of(mount) == machine)
      or (after.slaves.numbers.get(name) == master
        and after.owners.get(master) == before.owners.get(master))
  }
}

// ## Harmless renaming

// A RENAME changes no count, and takes or releases no number.
pub spec fn keeps_counts(before: Keeper, after: Keeper) -> Bool {
  identical(after.owners, before.owners) and every number: Number {
    links_to(after.members.numbers, number) == links_to(before.members.numbers, number)
      and links_to(after.slaves.numbers, number) == links_to(before.slaves.numbers, number)
  }
}

// A mount that's renamed has just one of its two names, both before and after.
pub spec fn has_one_name(keeper: Keeper, mount: Name, new_name: Name) -> Bool {
  keeper.has_mount(mount) != keeper.has_mount(new_name)
}

// ## No late DROPs
//
// The first two say when a stamp has to change, and the third that it then stays useless.

// Recording a mount changes its machine's stamp. This covers a repeated JOIN or SLAVE, which adds
// no mount but shows that the machine's agent is alive.
pub spec fn restamps_recorded_mount(before: Keeper, command: Command, after: Keeper) -> Bool {
  if command is :join(_, mount) | :slave(_, mount) | :rename(_, mount) {
    machine_of(mount) is none
      or (machine_of(mount) is some(machine) and has_new_stamp(before, machine, after))
  }
}

// A machine that gains a mount doesn't keep its stamp. This names no command, so it also covers one
// that's added later.
pub spec fn restamps_gained_mounts(before: Keeper, after: Keeper) -> Bool {
  every mount: Name {
    if after.has_mount(mount)
        and not before.has_mount(mount)
        and machine_of(mount) is some(machine) {
      has_new_stamp(before, machine, after)
    }
  }
}

spec fn has_new_stamp(before: Keeper, machine: MachineName, after: Keeper) -> Bool {
  after.machines.stamp_of(machine) != before.machines.stamp_of(machine)
}

// A stamp that a machine loses, even by its end, is outdated. An outdated stamp stays so, and a
// DROP that gives one changes nothing.
pub spec fn revives_no_stamp(before: Keeper, command: Command, after: Keeper) -> Bool {
  every machine: MachineName {
    every stamp: Stamp {
      if before.machines.stamp_of(machine) == stamp {
        after.machines.stamp_of(machine) == stamp or after.machines.is_outdated(machine, stamp)
      } else if before.machines.is_outdated(machine, stamp) {
        after.machines.is_outdated(machine, stamp)
          and (command != :drop(machine, stamp) or identical(after, before))
      } else {
        true
      }
    }
  }
}
