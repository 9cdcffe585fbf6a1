# Peer Group Number Keeper
A TCP server that issues the shared and master numbers of mount peer groups, and keeps them across restarts. A freed number is only reused once no slave names it.

    stet build
    tmp/main --listen 127.0.0.1:7400 --data data

SIGTERM or Ctrl-C stops it. There's no sign-in, so listen only where agents and operators can reach it. After the first start, set `DATA_THERE=1`, so that a missing data folder is an error and doesn't restart the numbers from 1. After a crash, start and stop the same build once before you upgrade.

The memory limit is the container's or the machine's, unless you set one, as in `STET_MEMORY=2G`. Allow 512 MB or more if groups may be very large, since the longest listing takes about 110 MB to send.

## The protocol
A request is one line of words. You choose the names of groups and mounts, which are 1 to 255 printable ASCII characters with no spaces. A mount's name has to be unique in the cluster, so include its machine. Here's a session, with each reply to the right of its request:

    CREATE web                 OK 1
    JOIN web node1:/srv        OK 1
    SLAVE web node2:/srv       OK 1
    FREE web                   ERR has_members 1
                               member node1:/srv
    LEAVE web node1:/srv       OK 0
    FREE web                   OK 1 1
    CREATE logs                OK 2
    WHO 1                      OK held group=web members=0 slaves=1
                               slave node2:/srv
    UNSLAVE node2:/srv         OK 1 0
    CREATE cache               OK 1

| Request | It does this | `OK` and | `ERR` and |
|-|-|-|-|
| `CREATE group` | Creates an empty group | its number | `exists NUMBER` |
| `JOIN group mount` | Makes the mount a member | the group's number | `no_group`, `other_group NUMBER`, `full` |
| `LEAVE group mount` | Takes a member out | how many are left | `no_group`, `not_member` |
| `SLAVE group mount` | Makes the mount a slave of the group | the master's number | `no_group`, `other_master NUMBER`, `full` |
| `UNSLAVE mount` | Forgets a slave | the number that it named, and how many slaves still do | `not_slave` |
| `FREE group` | Ends a group that has no members | its number, and how many slaves still hold that | `no_group`, or `has_members N` and N lines of `member MOUNT` |
| `WHO number` | Says what names a number | `free`, or else `live` or `held` and `group=G members=M slaves=N`, with N lines of `slave MOUNT` | |
| `TRACE mount` | Says what a mount names | `shared=NUMBER master=NUMBER`, with 0 for none | |

In `WHO`, `held` means that the group was freed and the slaves that follow are what keeps its number. A slave that's also a member of a group has `group=G` after its name. `full` means that the group has 100,000 members, or 100,000 slaves.

Any request may also get one of these:
- `ERR syntax`: the line isn't a request. The connection is closed, and no later line is run.
- `ERR unavailable`: the disk or memory is full or failing, and nothing was done.
- `ERR in_doubt`: it may or may not have been done, as when there's no reply at all. Send it again: a repeated `CREATE` gives the group's number in `exists`, and a repeated `JOIN` or `SLAVE` changes nothing. But a repeated `FREE` can end a new, empty group that has been given the same name meanwhile.

You may send requests without waiting, and the replies come in order. Each succeeds or fails by itself, so wait for a `SLAVE`'s `OK` before you send the `FREE` that relies on it.

## What's proved
These hold for any number of groups and mounts, whatever commands or snapshot led to the state.
- No two live groups share a number, and a group keeps its number until it's freed.
- A new group gets the smallest number that's neither live nor held, and so never one that a slave names.
- A number is held exactly while a slave names it. Its held count is the number of those slaves, and that's the count that `FREE` and `UNSLAVE` answer with.
- A held number keeps the name of the group that it was issued to. Until its own `UNSLAVE`, a slave leads to the same number and name.
- A live group is freed exactly if it has no members, and the refusal lists exactly those members.
- Each command succeeds just when it should, and answers with the numbers in the table above. Otherwise it gives the right refusal, with the right number in `exists`, `other_group` or `other_master`. src/contract.stet spells these out.
- A refused command changes nothing, and one that succeeds changes no other group's number and no other mount's group or master.
- `WHO` finds the right group, its count of members, and just the slaves that name the number, each with its own group. `TRACE` finds the mount's group and master.
- The rows of a snapshot never contradict each other. Restoring them in order gives the same groups, numbers, held names, members and slaves.
- Parsing a line, running it and wording its reply never panic, unless memory or the numbers run out.

The proofs about requests begin at a parsed command or query, and end at an answer that isn't worded yet. They don't cover the event loop, even for panics. The proof about snapshots is about their rows, and not the file that holds them.

## What's checked at run time
- Each row of a snapshot is checked as it loads, and one that contradicts the earlier rows stops the server, by a panic with exit code 101. That's tested on the built program, with nine kinds of contradiction.

## What's only tested
- That each line runs the right command, and that the reply is worded and sorted correctly. These are compared with a plain model, on up to 25 groups and 80 mounts.
- That a snapshot's rows reach the disk and come back, and that confirmed commands survive shutdowns, crashes, power failures and disk faults. Also that `DATA_THERE=1` refuses a missing folder, and that two servers can't share one.
- Agents that send every kind of command at once, across a restart. One test checks the held counts at every step, and another that some one order of the requests explains all the replies.
- The rest of the event loop: the order of replies, the longest line, slow readers, how much is listed at once, both timeouts, and shutting down.
- That groups and mounts give their memory back when they're removed.
- The limits, on the built program: the largest group, 10,000 connections, listings that wait while other requests go on, and which requests work when memory is short.
