// What each command has to do, as README.md describes it. `engine.execute` is proved against this.
// It's written from the state's four maps alone, and uses none of the counts or indexes.
import ./engine { Answer, Command }
import ./keeper { Keeper, Refusal }
import ./links { links_to }
import ./terms { Name, Number }

// README.md's limit. It's written out again so that a slip in the code's constant is caught.
const promised_mounts_per_number = 100_000

pub spec fn is_allowed(keeper: Keeper, command: Command) -> Bool {
  members = keeper.members.numbers
  slaves = keeper.slaves.numbers
  match command {
    :create(group) => not keeper.groups.has(group)
    :free(group) => keeper.groups.get(group) is some(number) and links_to(members, number) == 0
    :join(group, mount) => {
      keeper.groups.get(group) is some(number) and may_link(members, mount, number)
    }
    :leave(group, mount) =>
      keeper.groups.get(group) is some(number) and members.get(mount) == number
    :slave(group, mount) => {
      keeper.groups.get(group) is some(number) and may_link(slaves, mount, number)
    }
    :unslave(mount) => slaves.has(mount)
  }
}

spec fn may_link(links: Map<Name, Number>, mount: Name, number: Number) -> Bool {
  links.get(mount) == number
    or (not links.has(mount) and links_to(links, number) < promised_mounts_per_number)
}

// The reason for refusing a command that isn't allowed.
pub spec fn is_right_refusal(keeper: Keeper, command: Command, refusal: Refusal) -> Bool {
  match command {
    :create(group) => refusal is :exists(number) and keeper.groups.get(group) == number
    :free(group) => match keeper.groups.get(group) {
      none => refusal is :no_group
      some(number) => refusal is :has_members(listed)
        and listed.size == links_to(keeper.members.numbers, number)
        and every mount: Name {
          listed.has(mount) == (keeper.members.numbers.get(mount) == number)
        }
    }
    :join(group, _) | :leave(group, _) | :slave(group, _) if not keeper.groups.has(group) => {
      refusal is :no_group
    }
    :join(_, mount) => match keeper.members.numbers.get(mount) {
      some(current) => refusal == :other_group(current)
      none => refusal is :full
    }
    :leave(_, _) => refusal is :not_member
    :slave(_, mount) => match keeper.slaves.numbers.get(mount) {
      some(current) => refusal == :other_master(current)
      none => refusal is :full
    }
    :unslave(_) => refusal is :not_slave
  }
}
