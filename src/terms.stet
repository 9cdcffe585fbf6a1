// The values that requests carry, and their limits.

pub const max_name_size = 255

// The most members that a group may have, and the most slaves. Linux allows a namespace as many
// mounts.
pub const max_mounts_per_number = 100_000

// A group's shared number, which its slaves record as their master. Linux uses 0 to mean "none".
pub type Number = Int where it >= 1

// The name of a group or a mount. It's one word of the protocol, so it has no spaces.
pub type Name = Text where is_name(it)

fn is_name(text: Str) -> Bool {
  1 <= text.size <= max_name_size and text.bytes.all(byte => byte is '!'..='~')
}

// A machine's name is what comes before the first colon in the names of its mounts.
pub type MachineName = Text where is_name(it) and not it.has(':')

// Marks the last time that one of a machine's mounts was recorded.
pub type Stamp = Int where it >= 1

// Returns none if the mount's name has no colon, or begins with one.
pub fn machine_of(mount: Name) -> MachineName? {
  claim every machine: MachineName { (result == machine) == mount.starts_with(machine + ":") }

  MachineName.of(mount[..try mount.find(':')])
}

// True if the two maps agree on every name but this one.
pub spec fn same_except(name: Name, before: Map<Name, Number>, after: Map<Name, Number>) -> Bool {
  every other: Name { other == name or after.get(other) == before.get(other) }
}
