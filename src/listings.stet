// A listing is a reply that lists names. The event loop asks how long one would be before it runs
// the request, which no client can ask.
import ./keeper { Keeper }
import ./links { links_to }
import ./pages
import ./terms { MachineName, Name, Number }

pub type Listing =
  | members(group: Name)  // A FREE's refusal lists these.
  | slaves(Number)        // WHO lists these.
  | machines(after: MachineName?)
  | mounts(machine: MachineName, after: Name?)

// Returns how many names the listing has now.
pub fn size(keeper: Keeper, listing: Listing) -> Size {
  claim never panics
  claim if listing is :members(group) {
    match keeper.groups.get(group) {
      some(number) => result == links_to(keeper.members.numbers, number)
      none => result == 0
    }
  }

  claim if listing is :slaves(number) { result == links_to(keeper.slaves.numbers, number) }

  match listing {
    :members(group) => keeper.members.count(keeper.groups.get(group) else return 0)
    :slaves(number) => keeper.slaves.count(number)
    :machines(after) => pages.size(keeper.machines.by_name, after)
    :mounts(machine, after) => {
      found = keeper.machines.by_name.get(machine) else return 0
      pages.size(found.mounts, after)
    }
  }
}
