// What a snapshot's rows mean, for the proof that they restore the state that was saved.
part of engine

// The state of a Keeper, without the indexes and the pool, which its claims tie to this. Its stamps
// are saved after the history that leads to this, in rows of their own.
spec data Image {
  groups: SpecMap<Name, Number>,
  owners: SpecMap<Number, Name>,
  members: SpecMap<Name, Number>,
  slaves: SpecMap<Name, Number>,
}

spec fn empty_image() -> Image {
  Image { groups: SpecMap(), owners: SpecMap(), members: SpecMap(), slaves: SpecMap() }
}

spec fn image_of(keeper: Keeper) -> Image {
  Image {
    groups: SpecMap.of(keeper.groups),
    owners: SpecMap.of(keeper.owners),
    members: SpecMap.of(keeper.members.numbers),
    slaves: SpecMap.of(keeper.slaves.numbers),
  }
}

spec fn link_count(links: SpecMap<Name, Number>, number: Number) -> Int {
  links.entry_list().count(entry => entry.value == number)
}

spec fn has_room(links: SpecMap<Name, Number>, mount: Name, number: Number) -> Bool {
  (links.get(mount) else number) == number and link_count(links, number) < max_mounts_per_number
}

// True if the row may come next in the history.
spec fn Image.accepts(self, row: SnapshotRow) -> Bool {
  match row {
    :group(group, number) => not @groups.has(group) and not @owners.has(number)
    :member(group, mount) =>
      @groups.get(group) is some(number) and has_room(@members, mount, number)
    :slave(group, mount) => @groups.get(group) is some(number) and has_room(@slaves, mount, number)
    :freed(group) => {
      @groups.get(group) is some(number)
        and (every mount: Name { @members.get(mount) != number })
        and any mount: Name { @slaves.get(mount) == number }
    }
    :stamp(_, _) | :last_stamp(_) => false
  }
}

spec fn Image.with_row(self, row: SnapshotRow) -> Image {
  match row {
    :group(group, number) => Image {
      ..self,
      groups: @groups.with_entry(group, number),
      owners: @owners.with_entry(number, group),
    }
    :member(group, mount) => {
      number = @groups.get(group) else return self
      Image { ..self, members: @members.with_entry(mount, number) }
    }
    :slave(group, mount) => {
      number = @groups.get(group) else return self
      Image { ..self, slaves: @slaves.with_entry(mount, number) }
    }
    :freed(group) => Image { ..self, groups: @groups.without(group) }
    :stamp(_, _) | :last_stamp(_) => self
  }
}

// The image that the rows lead to, or none if one of them isn't accepted.
spec fn replayed(rows: [SnapshotRow]) -> Image? {
  last = rows.last() else return empty_image()
  before = replayed(rows[..rows.size - 1]) else return none
  if before.accepts(last) { before.with_row(last) } else { none }
}

spec fn is_snapshot_of(rows: [SnapshotRow], keeper: Keeper) -> Bool {
  replayed(rows) is some(image) and image == image_of(keeper)
}

// True if the rows give each machine's stamp, and then the last one that was issued.
spec fn are_stamps_of(rows: [SnapshotRow], machines: Machines) -> Bool {
  entries = machines.by_name.entries()
  rows.size == entries.size + 1
    and (every i in 0..entries.size { rows[i] == :stamp(entries[i].key, entries[i].value.stamp) })
    and rows[entries.size] == :last_stamp(machines.last_stamp)
}

// The rows that have been saved so far, and the image that they lead to.
spec type Transcript { rows: List<SnapshotRow>, image: Image }
  claim identical(replayed(@rows), some(@image))

spec fn Transcript.with_row(self, row: SnapshotRow) -> Transcript {
  require @image.accepts(row)

  Transcript { rows: @rows + [row], image: @image.with_row(row) }
}

// This is what the state machine does with a snapshot as it starts. It's only here for its claim.
pub fn restore_all(
  rows: [SnapshotRow],
  stamps: [SnapshotRow],
  original: ProofOnly<Keeper>,
) -> Keeper {
  proved require is_snapshot_of(rows, original) and are_stamps_of(stamps, original.machines)

  // **Restoring.** A snapshot is never refused, and gives the state that it was taken of.
  claim succeeds and image_of(result) == image_of(original)
  claim if succeeds { has_same_stamps(result.machines, original.machines) }

  var keeper = Keeper.new()
  for at, row in rows {
    invariant is_snapshot_of(rows[..at], keeper)

    // The image so far accepts this row, and so does the Keeper's, which is equal to it.
    proof prefix_is_accepted(rows, at + 1)
    proof equal_images_agree(replayed(rows[..at]) else empty_image(), image_of(keeper), row)
    restore_row(edit keeper, row)
  }

  restore_stamps(edit keeper, stamps, original)
  keeper
}

fn restore_stamps(edit keeper: Keeper, rows: [SnapshotRow], original: ProofOnly<Keeper>) {
  proved require image_of(keeper) == image_of(original) and are_stamps_of(rows, original.machines)
  claim succeeds and identical(image_of(keeper), image_of(old keeper))
  claim has_same_stamps(keeper.machines, original.machines)

  // They have the same mounts, and so the same machines, so no row names an unknown one.
  prove every mount: Name { keeper.has_mount(mount) == original.has_mount(mount) }
  proof has_stamp_with_mounts(keeper)
  proof has_stamp_with_mounts(original)
  spec entries = original.machines.by_name.entries()
  for at, row in rows {
    invariant identical(image_of(keeper), image_of(old keeper))
    invariant every name: MachineName {
      (keeper.machines.stamp_of(name) is none) == (original.machines.stamp_of(name) is none)
    }

    invariant every i in 0..min(at, entries.size) {
      keeper.machines.stamp_of(entries[i].key) == entries[i].value.stamp
    }

    invariant if at == rows.size { keeper.machines.last_stamp == original.machines.last_stamp }

    restore_row(edit keeper, row)
  }
}

spec fn has_same_stamps(a: Machines, b: Machines) -> Bool {
  a.last_stamp == b.last_stamp and every name: MachineName { a.stamp_of(name) == b.stamp_of(name) }
}

// True if each number that the image has is there with its name, its members and its slaves.
spec fn Image.is_part_of(self, keeper: Keeper) -> Bool {
  (every number: Number {
    not @owners.has(number) or @owners.get(number) == keeper.owners.get(number)
  })
    and @has_its_links(@members, keeper.members.numbers)
    and @has_its_links(@slaves, keeper.slaves.numbers)
}

spec fn Image.has_its_links(self, links: SpecMap<Name, Number>, all: Map<Name, Number>) -> Bool {
  every mount: Name {
    if all.get(mount) is some(number) and @owners.has(number) {
      links.get(mount) == number
    } else {
      not links.has(mount)
    }
  }
}

// ## Lemmas

// There are no more links to a number than there are mounts in any list that covers them.
proof fn count_is_at_most(links: SpecMap<Name, Number>, number: Number, mounts: [Name]) {
  require every mount: Name {
    if links.get(mount) == number { mounts.has(mount) }
  }

  claim link_count(links, number) <= mounts.size

  linked = links.entry_list().filter(entry => entry.value == number)
  pigeonhole(linked, entry => entry.key, mounts)
}

proof fn counts_agree(links: Map<Name, Number>) {
  claim every number: Number {
    links_to(links, number) <= link_count(SpecMap.of(links), number)
  }
}

proof fn equal_counts(a: SpecMap<Name, Number>, b: SpecMap<Name, Number>) {
  require a == b
  claim every number: Number { link_count(b, number) <= link_count(a, number) } by {
    mounts = a.entry_list().filter(entry => entry.value == number).map(entry => entry.key)
    count_is_at_most(b, number, mounts)
  }
}

// Equal images may have their entries in different orders, which makes no difference.
proof fn equal_images_agree(a: Image, b: Image, row: SnapshotRow) {
  require a == b, a.accepts(row)
  claim b.accepts(row)
  claim a.with_row(row) == b.with_row(row)

  equal_counts(a.members, b.members)
  equal_counts(a.slaves, b.slaves)
}

proof fn prefix_is_accepted(rows: [SnapshotRow], size: Int) {
  require replayed(rows) is not none, 0 <= size <= rows.size
  claim replayed(rows[..size]) is not none

  if size < rows.size { prefix_is_accepted(rows[..rows.size - 1], size) }
}
