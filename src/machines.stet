// An index of the mounts that each machine has. A machine is only here while it has some.
import sorted { SortedMap }
import ./peak { Peak }
import ./terms { MachineName, Name, machine_of }

pub type Machines { pub readonly by_name: SortedMap<MachineName, Machine> = SortedMap.new() }

pub type Machine {
  pub readonly mounts: SortedMap<Name, ()> = SortedMap.new(),
  peak: Peak = Peak.new(),
}

pub fn Machines.new() -> Machines { Machines {} }

// Call this whenever a mount is recorded as a member or a slave, even if it was one already.
pub fn Machines.record(edit self, mount: Name) {
  name = machine_of(mount) else return
  edit machine = @by_name.get_or_insert(name, Machine {})
  _ = machine.mounts.put(mount, ())
}

// Call this once a mount is neither a member nor a slave.
pub fn Machines.remove(edit self, mount: Name) {
  name = machine_of(mount) else return
  edit machine = @by_name.get(name) else panic("a mount's machine is in the index")
  _ = machine.mounts.remove(mount)
  machine.peak.trim_sorted(edit machine.mounts)
  if machine.mounts.is_empty() { _ = @by_name.remove(name) }
}
