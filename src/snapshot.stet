// A snapshot is a short history that leads to the state. It's restored by the Keeper's own methods,
// so what's loaded keeps the Keeper's rules. The claims on `save_rows` and `save_stamps`, with
// those on `restore_all` in image.stet, say that what's loaded is what was saved.
part of engine

type SnapshotRow =
  | group(group: Name, number: Number)
  | member(group: Name, mount: Name)
  | slave(group: Name, mount: Name)
  | freed(group: Name)
  // Restoring a member or a slave gives its machine a stamp, and these then put the saved ones
  // back. A snapshot from before there were stamps lacks them, and gets the same stamps at every
  // start.
  | stamp(machine: MachineName, stamp: Stamp)
  | last_stamp(StampCount)

SnapshotRow is Bytes

State is state_machine.InRows {
  Row = SnapshotRow

  fn each_row(self, save: fn(take SnapshotRow)) {
    var saved: ProofOnly<Transcript> = proof_only(Transcript { rows: [], image: empty_image() })
    save_rows(@keeper, edit saved, save)

    var stamps: ProofOnly<List<SnapshotRow>> = proof_only([])
    save_stamps(@keeper.machines, edit stamps, save)
  }

  fn restore(edit self, row: SnapshotRow) {
    restore_row(edit @keeper, row) catch _ {
      panic("a snapshot's rows don't contradict each other")
    }
  }
}

fn save_rows(keeper: Keeper, edit saved: ProofOnly<Transcript>, save: fn(take SnapshotRow)) {
  proved require saved.rows.is_empty()
  claim is_snapshot_of(saved.rows, keeper)

  // Freed groups come first, since a live one may have the same name.
  for number, group in keeper.owners {
    invariant saved.image.is_part_of(keeper)
    invariant every name: Name { not saved.image.groups.has(name) }
    invariant every each: Number {
      saved.image.owners.has(each)
        == (keeper.owners.has(each) and not _rest.has(each) and not keeper.is_live(each))
    }

    if keeper.live_group(number) is not none { continue }
    save_group(keeper, group, number, edit saved, save)
    save_row(:freed(group), edit saved, save)
  }

  for group, number in keeper.groups {
    invariant saved.image.is_part_of(keeper)
    invariant every name: Name {
      saved.image.groups.get(name) == if _rest.has(name) { none } else { keeper.groups.get(name) }
    }

    invariant every each: Number {
      saved.image.owners.has(each)
        == (keeper.owners.get(each) is some(name)
          and not (keeper.groups.get(name) == each and _rest.has(name)))
    }

    save_group(keeper, group, number, edit saved, save)
  }
}

fn save_group(
  keeper: Keeper,
  group: Name,
  number: Number,
  edit saved: ProofOnly<Transcript>,
  save: fn(take SnapshotRow),
) {
  proved require saved.image.is_part_of(keeper) and keeper.owners.get(number) == group
  proved require not saved.image.groups.has(group) and not saved.image.owners.has(number)
  claim saved.image.is_part_of(keeper)
  claim saved.image.groups == (old saved.image).groups.with_entry(group, number)
  claim saved.image.owners == (old saved.image).owners.with_entry(number, group)

  save_row(:group(group, number), edit saved, save)
  spec start = saved.image
  members = keeper.members.list(number)
  for at, mount in members {
    invariant identical(saved.image, Image { ..start, members: saved.image.members })
    invariant every each: Name {
      saved.image.members.get(each)
        == if members[..at].has(each) { number } else { start.members.get(each) }
    }

    // The image has only the members before this one, so the group has room for it.
    proof count_is_at_most(saved.image.members, number, members[..at])
    save_row(:member(group, mount), edit saved, save)
  }

  spec middle = saved.image
  slaves = keeper.slaves.list(number)
  for at, mount in slaves {
    invariant identical(saved.image, Image { ..middle, slaves: saved.image.slaves })
    invariant every each: Name {
      saved.image.slaves.get(each)
        == if slaves[..at].has(each) { number } else { middle.slaves.get(each) }
    }

    // Likewise, it has room for this slave.
    proof count_is_at_most(saved.image.slaves, number, slaves[..at])
    save_row(:slave(group, mount), edit saved, save)
  }
}

// Every row of the history goes through here, so that the transcript has just what was saved.
fn save_row(take row: SnapshotRow, edit saved: ProofOnly<Transcript>, save: fn(take SnapshotRow)) {
  proved require saved.image.accepts(row)

  saved = proof_only(saved.with_row(row))
  save(row)
}

fn save_stamps(
  machines: Machines,
  edit saved: ProofOnly<List<SnapshotRow>>,
  save: fn(take SnapshotRow),
) {
  proved require saved.is_empty()
  claim are_stamps_of(saved, machines)

  spec entries = machines.by_name.entries()
  for entry in machines.by_name.iter() {
    invariant saved.size <= entries.size and identical(_rest.entries(), entries[saved.size..])

    save_stamp_row(:stamp(entry.key, entry.value.stamp), edit saved, save)
  }

  save_stamp_row(:last_stamp(machines.last_stamp), edit saved, save)
}

fn save_stamp_row(
  take row: SnapshotRow,
  edit saved: ProofOnly<List<SnapshotRow>>,
  save: fn(take SnapshotRow),
) {
  saved = proof_only(saved + [row])
  save(row)
}

data Contradiction {}

fn restore_row(edit keeper: Keeper, row: SnapshotRow) {
  claim if image_of(old keeper).accepts(row) { succeeds }
  claim if image_of(old keeper).accepts(row) {
    image_of(keeper) == image_of(old keeper).with_row(row)
  }

  // A group that has room in the image isn't full in the Keeper.
  proof counts_agree(keeper.members.numbers)
  proof counts_agree(keeper.slaves.numbers)
  match row {
    :group(group, number) => {
      if keeper.groups.has(group) or keeper.owners.has(number) { fail Contradiction {} }
      keeper.create_with_number(group, number)
    }
    :member(group, mount) => _ = keeper.join(group, mount)
    :slave(group, mount) => _ = keeper.add_slave(group, mount)
    :freed(group) => _ = keeper.free(group)
    :stamp(machine, stamp) => if not keeper.restore_stamp(machine, stamp) { fail Contradiction {} }
    :last_stamp(stamp) => if not keeper.restore_last_stamp(stamp) { fail Contradiction {} }
  }
}
