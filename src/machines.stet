// Each machine's stamp, and an index of its mounts. A machine is only here while it has some.
import sorted { SortedMap }
import ./peak { Peak }
import ./pool
import ./terms { MachineName, Name, Stamp, machine_of }

pub type Machines {
  pub readonly by_name: SortedMap<MachineName, Machine> = SortedMap.new(),
  // All machines share this count, so one that's forgotten can't get an earlier stamp back.
  pub readonly last_stamp: StampCount = 0,
}

pub type StampCount = Int where it >= 0

pub type Machine {
  pub readonly stamp: Stamp,
  pub readonly mounts: SortedMap<Name, ()> = SortedMap.new(),
  peak: Peak = Peak.new(),
}

pub fn Machines.new() -> Machines { Machines {} }

pub fn Machines.stamp_of(self, name: MachineName) -> Stamp? { @by_name.get(name)?.stamp }

pub fn Machines.mount_count(self, name: MachineName) -> Size {
  @by_name.get(name)?.mounts.size else 0
}

// Returns the mount that's cheapest to remove, or none if there's no such machine.
pub fn Machines.last_mount(self, name: MachineName) -> Name? {
  @by_name.get(name)?.mounts.last()?.key
}

// Call this whenever a mount is recorded as a member or a slave, even if it was one already.
pub fn Machines.record(edit self, mount: Name) {
  name = machine_of(mount) else return
  @last_stamp = @last_stamp.checked_add(1) else pool.run_out_of_numbers()
  edit machine = @by_name.get_or_insert(name, Machine { stamp: @last_stamp })
  machine.stamp = @last_stamp
  _ = machine.mounts.put(mount, ())
}

// Call this once a mount is neither a member nor a slave.
pub fn Machines.remove(edit self, mount: Name) {
  name = machine_of(mount) else return
  edit machine = @by_name.get(name) else panic("a mount's machine is in the index")
  _ = machine.mounts.remove(mount)
  machine.peak.trim_sorted(edit machine.mounts)
  if machine.mounts.is_empty() { _ = @by_name.remove(name) }
}

// ## Restoring a snapshot

// Returns false if there's no such machine.
pub fn Machines.restore_stamp(edit self, name: MachineName, stamp: Stamp) -> Bool {
  edit machine = @by_name.get(name) else return false
  machine.stamp = stamp
  @last_stamp = max(@last_stamp, stamp)
  true
}

// Returns false if some machine has a later stamp.
pub fn Machines.restore_last_stamp(edit self, last_stamp: StampCount) -> Bool {
  if @by_name.iter().any((_, machine) => machine.stamp > last_stamp) { return false }
  @last_stamp = last_stamp
  true
}
