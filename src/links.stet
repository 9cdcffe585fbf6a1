// Links from mounts to numbers, which can be read from either end. A mount has at most one link.
import ./peak { Peak }
import ./terms { Name, Number, same_except }

pub type Links {
  pub readonly numbers: Map<Name, Number> = Map(),
  mounts: Map<Number, Mounts> = Map(),  // An index of `numbers`, with no empty sets.
  numbers_peak: Peak = Peak.new(),
  mounts_peak: Peak = Peak.new(),
}
  claim every mount, number in @numbers {
    @mounts.get(number) is some(linked) and linked.names.has(mount)
  }
  claim every number, linked in @mounts {
    every mount in linked.names { @numbers.get(mount) == number }
  }
  claim every number: Number { indexed_count(@mounts, number) == links_to(@numbers, number) }

type Mounts { names: Set<Name> = Set(), peak: Peak = Peak.new() }

pub fn Links.new() -> Links { Links {} }

pub spec fn links_to(numbers: Map<Name, Number>, number: Number) -> Int {
  numbers.values().count(each => each == number)
}

// True if the new name has whatever link the mount had, and no other name's link has changed.
pub spec fn is_renamed(
  before: Map<Name, Number>,
  mount: Name,
  new_name: Name,
  after: Map<Name, Number>,
) -> Bool {
  every each: Name {
    after.get(each)
      == if each == mount {
        none
      } else if each == new_name {
        before.get(mount)
      } else {
        before.get(each)
      }
  }
}

spec fn indexed_count(mounts: Map<Number, Mounts>, number: Number) -> Int {
  mounts.get(number)?.names.size else 0
}

// Returns how many mounts link to a number.
pub fn Links.count(self, number: Number) -> Size {
  claim result == links_to(@numbers, number)
  claim (result > 0) == any _, each in @numbers { each == number }

  @mounts.get(number)?.names.size else 0
}

// Returns the mounts that link to a number, in no particular order.
pub fn Links.list(self, number: Number) -> List<Name> {
  claim every mount: Name { result.has(mount) == (@numbers.get(mount) == number) }
  claim result.size == links_to(@numbers, number)

  @mounts.get(number)?.names.keys() else []
}

pub fn Links.add(edit self, mount: Name, number: Number) {
  require not @numbers.has(mount)
  claim @numbers.get(mount) == number
  claim same_except(mount, old @numbers, @numbers)

  @numbers[mount] = number
  @mounts.get_or_insert(number, Mounts {}).names.add(mount)
}

pub fn Links.remove(edit self, mount: Name) {
  require @numbers.has(mount)
  claim not @numbers.has(mount)
  claim same_except(mount, old @numbers, @numbers)

  number = @numbers[mount]
  @numbers.swap_remove(mount)
  @numbers_peak.trim_map(edit @numbers)

  edit linked = @mounts[number]
  linked.names.swap_remove(mount)
  linked.peak.trim_set(edit linked.names)
  if linked.names.is_empty() {
    _ = @mounts.swap_remove(number)
    @mounts_peak.trim_map(edit @mounts)
  }
}

// Moves a mount's link, if it has one, to its new name.
pub fn Links.rename(edit self, mount: Name, new_name: Name) {
  require not @numbers.has(new_name)
  claim is_renamed(old @numbers, mount, new_name, @numbers)
  claim every number: Number { links_to(@numbers, number) == links_to(old @numbers, number) }

  number = @numbers.get(mount) else return
  @remove(mount)
  @add(new_name, number)
}
