# Notes

## Rules that must always hold
1. No two live groups ever share a number.
2. A new group gets the smallest number that is neither live nor held, so a number that a slave still
   names is never handed out.
3. A number is held exactly while at least one slave names it as master, and its held count is the
   number of those slaves.
4. A group that still has members is never freed, and the refusal lists exactly those members.
5. A refused request changes nothing.
6. What an agent was told `OK` about survives a restart, a crash or a power failure.
7. A `DROP` never removes anything if one of the machine's mounts was recorded after its stamp was read.
   A `RENAME` records the mount under its new name.
8. A `DROP` happens whole or not at all, to other clients and across a crash, and changes no mount that
   isn't on that machine. Rules 1 to 6 hold after it as after any request.
9. `MACHINES` and `MOUNTS` show exactly the mounts that `TRACE` finds on each machine.
10. A `RENAME` changes no group's number, no count of members or slaves, and no other mount.
11. A mount that's being renamed is always known by exactly one of its two names, to other clients and
    across a crash.
12. No listing waits much over 5 seconds for room.
13. Neither a request that gets `ERR busy` nor any behind it is ever run.
14. Once a reply can't be sent because its client has gone, that connection's later lines aren't run.
15. Removing a third of what a full server holds makes room, with no restart.

## Other rules
- Numbers start at 1.
- A group stays live when its last member leaves, until it's freed. Only `DROP` frees a group by itself,
  and only one whose last member it removes.
- Commands name a group, and `FREE` takes no number, since a new group of that name would often have the
  same one. So a resent `FREE` can end such a group while it's empty. Its agent's `JOIN` then gets
  `no_group`, and it has to `CREATE` again.
- A mount is a member of at most one group, and a slave of at most one. To change either, `LEAVE` or
  `UNSLAVE` first. It may be both a member and a slave of the same group.
- Only a live group can get a new slave. Its name can be used again as soon as it's freed, even while
  its number is held.
- Groups, members and slaves belong to no connection and never expire. Those of an agent that has gone
  stay until someone removes them.
- A machine's stamp changes just when a `JOIN` or `SLAVE` of one of its mounts succeeds, even a repeated
  one, or a `RENAME` to a name that's on it. A restart keeps it, and the machine never gets an earlier one
  back, even after it had no mounts.
- The last word of `MACHINES` is a machine's name, so a colon in it is `ERR syntax`. That of `MOUNTS` may
  be any name. A stamp is read as `WHO`'s number is, so 0 is `ERR syntax` and not `ERR stale`.
- A machine may have any number of mounts. The time for `MOUNTS` and `DROP` depends on those, and not on
  the size of the cluster. But like a `LEAVE`, a `DROP` sometimes shrinks a table that has lost a
  quarter of its entries.
- Listings are sorted by name, byte by byte.
- A line may end in LF or CR LF, and be 1,024 bytes long with its ending. A last line with no ending
  isn't run.
- 10,000 connections are served at once, if the hard limit on open files allows, and more wait. One is
  closed after 10 minutes of silence, or after 30 seconds in which it reads none of a waiting reply.
  The network reports reading in steps of 128 KB or more, so reading less than that counts as none.
- A reply that lists mounts or machines waits until it would fit in 128 MB, beside the replies that
  clients haven't finished reading, or in 64 MB if memory is getting short. One of over 100 names also
  waits behind any that are waiting already. A `DROP`, or a `FREE` that succeeds, lists none, so it never
  waits for a slow reader, and nor do other connections' other requests.
- A listing's 5 seconds begin when its turn comes and there's no room, so each listing on a connection
  has its own. A request that would list no names, such as a `WHO` of a number with no slaves, doesn't get
  `ERR busy`, unless a failing disk keeps the server from finding that out.
- A connection that has been reset has no more lines run, even if no reply to it has failed yet. One that
  was closed in the ordinary way looks like one that has finished sending, until a reply bounces.
- Once 16 MB of requests are waiting to run, each connection is read 2 KB at a time. Once unread replies
  take 144 MB, each has one request run at a time. That slows clients, but refuses nothing.
- Only memory limits the number of groups and mounts. When it's short, `CREATE`, `JOIN`, `SLAVE` and
  `RENAME` get `ERR unavailable`, even a `RENAME` to a shorter name, and the other requests still work.
  Buffers and a snapshot that's being written count too, so a shortage may pass by itself.
- A shutdown spends up to 4 seconds answering the requests that it has read, and waits longer only for
  the disk.
- There's no sign-in, so anyone who can reach the port may do everything.
- There's no time limit for reading a whole listing, so a client or two that read the longest ones very
  slowly make other long listings get `ERR busy`.
- A log whose end is lost or damaged may look whole, or like a crash's unfinished write. The server then
  starts, with or without a warning, and can issue numbers and stamps again. The other damage that was
  tried stops the server, with exit code 4.
