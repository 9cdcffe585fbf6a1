# Notes

## Open questions about the spec
- **Does a group free itself when its last member leaves?** Here it doesn't. The spec has agents free
  a group, and refuses that while it has members, so an empty group stays live until it's freed.
- **How is a group identified?** Here it has a name that its agent chooses. If commands took the
  number, a late retry could free whichever group had been given that number since.
- **Should `FREE` take the number as well as the name?** Here it takes just the name. So if its reply
  is lost, and another agent creates a group of that name, sending it again frees that group while it
  has no members. The other agent's `JOIN` then gets `no_group`, and it has to `CREATE` again.
- **May a mount be both a member and a slave of one group?** Here it may. An agent that turns a member
  into a slave can then record the slave first, so that nobody frees the group in between.
- **Who may connect?** The spec has no sign-in, so anyone who can reach the port may do everything.
- **Should there be a time limit for reading a whole listing?** Here there's none, so a client or two
  that read the longest ones very slowly keep other long listings waiting. A limit would cut them off.
- **Should a log that's been cut short stop the server?** After a crash, it looks like an unfinished
  write, so the server logs a warning and starts. If something else cut it, such as a bad copy, the lost
  groups' numbers are issued again. The other damage that was tried stops it, with exit code 4.

## Rules that must always hold
1. No two live groups ever share a number.
2. A new group gets the smallest number that is neither live nor held, so a number that a slave still
   names is never handed out.
3. A number is held exactly while at least one slave names it as master, and its held count is the
   number of those slaves.
4. A group that still has members is never freed, and the refusal lists exactly those members.
5. A refused request changes nothing.
6. What an agent was told `OK` about survives a restart, a crash or a power failure.

## Other rules
- Numbers start at 1.
- A mount is a member of at most one group, and a slave of at most one. To change either, `LEAVE` or
  `UNSLAVE` first.
- Only a live group can get a new slave. Its name can be used again as soon as it's freed, even while
  its number is held.
- Groups, members and slaves belong to no connection and never expire. Those of an agent that has gone
  stay until someone removes them.
- Listings are sorted by mount, byte by byte.
- A line may end in LF or CR LF, and be 1,024 bytes long with its ending. A last line with no ending
  isn't run.
- 10,000 connections are served at once, if the hard limit on open files allows, and more wait. One is
  closed after 10 minutes of silence, or after 30 seconds in which it reads none of a waiting reply.
  The network reports reading in steps of 128 KB or more, so reading less than that counts as none.
- A reply that lists mounts waits until it would fit in 128 MB, beside the replies that clients haven't
  finished reading, or in 64 MB if memory is getting short. One of over 100 mounts also waits behind
  any that are waiting already. A `FREE` that succeeds lists none, so it never waits for a slow reader,
  and nor do other connections' other requests.
- Only memory limits the number of groups and mounts. When it's short, `CREATE`, `JOIN` and `SLAVE` get
  `ERR unavailable`, and the other requests still work. Buffers and a snapshot that's being written
  count too, so a shortage may pass by itself. Removing groups and mounts makes room, with no restart.
- A shutdown spends up to 4 seconds answering the requests that it has read, and waits longer only for
  the disk.
