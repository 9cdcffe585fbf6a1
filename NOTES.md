# Notes

## Rules that must always hold
1. No two live groups ever share a number.
2. A new group gets the smallest number that is neither live nor held, so a number that a slave still
   names is never handed out.
3. A number is held exactly while at least one slave names it as master, and its held count is the
   number of those slaves.
4. A group that still has members is never freed, and the refusal lists exactly those members.
5. A refused request changes nothing.
6. What an agent was told `OK` about survives a restart, a crash or a power failure.
7. A `DROP` never removes anything if one of the machine's mounts was recorded after its stamp was read.
   A `RENAME` records the mount under its new name.
8. A `DROP` or a `RENAME` happens whole or not at all, to other clients and across a crash. So a mount
   that's being renamed is always known by exactly one of its two names.
9. A `DROP` changes no mount that isn't on its machine. A `RENAME` changes no other mount, no group's
   number, and no count of members or slaves.
10. `MACHINES` and `MOUNTS` show exactly the mounts that `TRACE` finds on each machine.
11. No listing waits much over 5 seconds for room, and one that gets `ERR busy` is never run.
12. A connection's later lines aren't run after `ERR busy`, or once a reply can't be sent because its
    client has gone.
13. Removing a third of what a full server holds makes room, with no restart.

## Other rules
- A mount is a member of at most one group, and a slave of at most one. To change either, `LEAVE` or
  `UNSLAVE` first. It may be both a member and a slave of the same group.
- Only a live group can get a new slave. Its name can be used again as soon as it's freed, even while
  its number is held.
- Groups, members and slaves belong to no connection and never expire. Those of an agent that has gone
  stay until someone removes them.
- The `after` of `MOUNTS` may be any name. A stamp is read as `WHO`'s number is, so 0 is `ERR syntax`
  and not `ERR stale`.
- A machine may have any number of mounts. The time for `MOUNTS` and `DROP` depends on those, and not on
  the size of the cluster. But like a `LEAVE`, a `DROP` sometimes shrinks a table that has lost a
  quarter of its entries.
- A line may end in LF or CR LF, and be 1,024 bytes long with its ending. A last line with no ending
  isn't run.
- 10,000 connections are served at once, if the hard limit on open files allows, and more wait. One is
  closed after 10 minutes of silence, or after 30 seconds in which it reads none of a waiting reply.
  The network reports reading in steps of 128 KB or more, so reading less than that counts as none.
- A listing waits until it would fit in 128 MB, beside the replies that clients haven't finished
  reading, or in 64 MB if memory is getting short. One of over 100 names also waits behind any that are
  waiting already. So a client or two that read the longest listings very slowly make other long ones
  get `ERR busy`.
- Each listing on a connection has its own 5 seconds, which begin when its turn comes and there's no
  room.
- A request that would list no names, such as a `FREE` that succeeds or a `WHO` of a number with no
  slaves, never waits for another connection's slow reader. It doesn't get `ERR busy` either, unless a
  failing disk keeps the server from finding out that it lists none.
- A connection that has been reset has no more lines run, even if no reply to it has failed yet. One that
  was closed in the ordinary way looks like one that has finished sending, until a reply bounces.
- Once 16 MB of requests are waiting to run, each connection is read 2 KB at a time. Once unread replies
  take 144 MB, each has one request run at a time. That slows clients, but refuses nothing.
