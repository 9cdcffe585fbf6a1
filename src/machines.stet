// Each machine's stamp, and an index of its mounts. A machine is only here while it has some.
import sorted { SortedMap }
import ./peak { Peak }
import ./terms { MachineName, Name, Stamp, machine_of }

pub type Machines {
  pub readonly by_name: SortedMap<MachineName, Machine> = SortedMap.new(),
  // All machines share this count, so one that's forgotten can't get an earlier stamp back.
  pub readonly last_stamp: StampCount = 0,
}
  claim @by_name.is_valid()
  claim every name: MachineName {
    if @by_name.get(name) is some(machine) {
      machine.stamp <= @last_stamp and machine.mounts.size > 0
    }
  }
  claim every name: MachineName {
    every mount: Name {
      if @lists(name, mount) { machine_of(mount) == name }
    }
  }

pub type StampCount = Int where it >= 0

pub type Machine {
  pub readonly stamp: Stamp,
  pub readonly mounts: SortedMap<Name, ()> = SortedMap.new(),
  peak: Peak = Peak.new(),
}
  claim @mounts.is_valid()

pub fn Machines.new() -> Machines { Machines {} }

pub spec fn Machines.lists(self, name: MachineName, mount: Name) -> Bool {
  @by_name.get(name) is some(machine) and machine.mounts.has(mount)
}

pub spec fn Machines.has(self, mount: Name) -> Bool {
  machine_of(mount) is some(name) and @lists(name, mount)
}

// True if the stamp has been issued, and isn't this machine's now.
pub spec fn Machines.is_outdated(self, name: MachineName, stamp: Stamp) -> Bool {
  stamp <= @last_stamp and @stamp_of(name) != stamp
}

// True if the mount's machine got a stamp that's later than all before it, and each other machine
// that's left has the stamp that it had.
pub spec fn restamps(before: Machines, mount: Name, after: Machines) -> Bool {
  after.last_stamp == before.last_stamp + (if machine_of(mount) is none { 0 } else { 1 })
    and every name: MachineName {
      if machine_of(mount) == name {
        after.stamp_of(name) == after.last_stamp
      } else {
        after.stamp_of(name) is none or after.stamp_of(name) == before.stamp_of(name)
      }
    }
}

// True if each machine that's left has the stamp that it had.
pub spec fn keeps_stamps(before: Machines, after: Machines) -> Bool {
  after.last_stamp == before.last_stamp and every name: MachineName {
    after.stamp_of(name) is none or after.stamp_of(name) == before.stamp_of(name)
  }
}

// True if no machine has gone.
pub spec fn keeps_machines(before: Machines, after: Machines) -> Bool {
  every name: MachineName {
    before.stamp_of(name) is none or after.stamp_of(name) is not none
  }
}

pub fn Machines.stamp_of(self, name: MachineName) -> Stamp? { @by_name.get(name)?.stamp }

pub fn Machines.mount_count(self, name: MachineName) -> Size {
  @by_name.get(name)?.mounts.size else 0
}

// Returns the mount that's cheapest to remove, or none if there's no such machine.
pub fn Machines.last_mount(self, name: MachineName) -> Name? {
  claim (result is none) == (@stamp_of(name) is none)
  claim if result is some(mount) { @lists(name, mount) }

  @by_name.get(name)?.mounts.last()?.key
}

// Call this whenever a mount is recorded as a member or a slave, even if it was one already.
pub fn Machines.record(edit self, mount: Name) {
  claim restamps(old self, mount, self)
  claim keeps_machines(old self, self)
  claim every each: Name {
    @has(each) == ((old self).has(each) or (each == mount and machine_of(mount) is not none))
  }

  name = machine_of(mount) else return
  @last_stamp = @last_stamp.checked_add(1) else run_out_of_stamps()
  edit machine = @by_name.get_or_insert(name, Machine { stamp: @last_stamp })
  machine.stamp = @last_stamp
  _ = machine.mounts.put(mount, ())
}

pub fn run_out_of_stamps() -> never { panic("every stamp has been issued") }

// Call this once a mount is neither a member nor a slave.
pub fn Machines.remove(edit self, mount: Name) {
  proved require machine_of(mount) is none or @has(mount)
  claim keeps_stamps(old self, self)
  claim every each: Name { @has(each) == ((old self).has(each) and each != mount) }

  name = machine_of(mount) else return
  edit machine = @by_name.get(name) else panic("a mount's machine is in the index")
  _ = machine.mounts.remove(mount)
  machine.peak.trim_sorted(edit machine.mounts)
  if machine.mounts.is_empty() { _ = @by_name.remove(name) }
}

// ## Restoring a snapshot

// Returns false if there's no such machine.
pub fn Machines.restore_stamp(edit self, name: MachineName, stamp: Stamp) -> Bool {
  claim every mount: Name { @has(mount) == (old self).has(mount) }
  claim result == ((old self).stamp_of(name) is not none)
  claim if result {
    @last_stamp == max(old @last_stamp, stamp) and every each: MachineName {
      @stamp_of(each) == if each == name { stamp } else { (old self).stamp_of(each) }
    }
  }

  edit machine = @by_name.get(name) else return false
  machine.stamp = stamp
  @last_stamp = max(@last_stamp, stamp)
  true
}

// Returns false if some machine has a later stamp.
pub fn Machines.restore_last_stamp(edit self, last_stamp: StampCount) -> Bool {
  claim identical(@by_name, old @by_name)
  claim result == every name: MachineName { (@stamp_of(name) else 0) <= last_stamp }
  claim if result { @last_stamp == last_stamp }

  if @by_name.iter().any((_, machine) => machine.stamp > last_stamp) { return false }
  @last_stamp = last_stamp
  true
}
