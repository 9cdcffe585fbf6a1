// Links from mounts to numbers, which can be read from either end. A mount has at most one link.
import ./terms { Name, Number, same_except }

pub type Links {
  pub readonly numbers: Map<Name, Number> = Map(),
  mounts: Map<Number, Set<Name>> = Map(),  // An index of `numbers`, with no empty sets.
}
  claim every mount, number in @numbers { @mounts.get(number) is some(set) and set.has(mount) }
  claim every number, set in @mounts {
    every mount in set { @numbers.get(mount) == number }
  }
  claim every number: Number { indexed_count(@mounts, number) == links_to(@numbers, number) }

pub fn Links.new() -> Links { Links {} }

pub spec fn links_to(numbers: Map<Name, Number>, number: Number) -> Int {
  numbers.values().count(each => each == number)
}

spec fn indexed_count(mounts: Map<Number, Set<Name>>, number: Number) -> Int {
  mounts.get(number)?.size else 0
}

// Returns how many mounts link to a number.
pub fn Links.count(self, number: Number) -> Size {
  claim result == links_to(@numbers, number)
  claim (result > 0) == any _, each in @numbers { each == number }

  @mounts.get(number)?.size else 0
}

// Returns the mounts that link to a number, in no particular order.
pub fn Links.list(self, number: Number) -> List<Name> {
  claim every mount: Name { result.has(mount) == (@numbers.get(mount) == number) }
  claim result.size == links_to(@numbers, number)

  @mounts.get(number)?.keys() else []
}

pub fn Links.add(edit self, mount: Name, number: Number) {
  require not @numbers.has(mount)
  claim @numbers.get(mount) == number
  claim same_except(mount, old @numbers, @numbers)

  @numbers[mount] = number
  @mounts.get_or_insert(number, Set()).add(mount)
}

pub fn Links.remove(edit self, mount: Name) {
  require @numbers.has(mount)
  claim not @numbers.has(mount)
  claim same_except(mount, old @numbers, @numbers)

  number = @numbers[mount]
  @numbers.swap_remove(mount)
  @mounts[number].swap_remove(mount)
  if @mounts[number].is_empty() { _ = @mounts.swap_remove(number) }
}
