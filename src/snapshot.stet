// A snapshot is a short history that leads to the state. It's restored by the Keeper's own methods,
// so what's loaded keeps the Keeper's rules.
part of engine

type SnapshotRow =
  | group(group: Name, number: Number)
  | member(group: Name, mount: Name)
  | slave(group: Name, mount: Name)
  | freed(group: Name)

SnapshotRow is Bytes

State is state_machine.InRows {
  Row = SnapshotRow

  fn each_row(self, save: fn(take SnapshotRow)) {
    // Freed groups come first, since a live one may have the same name.
    for number, group in @keeper.owners {
      if @keeper.live_group(number) is not none { continue }
      save_group(@keeper, group, number, save)
      save(:freed(group))
    }

    for group, number in @keeper.groups { save_group(@keeper, group, number, save) }
  }

  fn restore(edit self, row: SnapshotRow) {
    restore_row(edit @keeper, row) catch _ {
      panic("a snapshot's rows don't contradict each other")
    }
  }
}

fn save_group(keeper: Keeper, group: Name, number: Number, save: fn(take SnapshotRow)) {
  save(:group(group, number))
  for mount in keeper.members.list(number) { save(:member(group, mount)) }
  for mount in keeper.slaves.list(number) { save(:slave(group, mount)) }
}

data Contradiction {}

fn restore_row(edit keeper: Keeper, row: SnapshotRow) {
  match row {
    :group(group, number) => {
      if keeper.groups.has(group) or keeper.owners.has(number) { fail Contradiction {} }
      keeper.create_with_number(group, number)
    }
    :member(group, mount) => _ = keeper.join(group, mount)
    :slave(group, mount) => _ = keeper.add_slave(group, mount)
    :freed(group) => _ = keeper.free(group)
  }
}
