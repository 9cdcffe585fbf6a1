# Peer Group Number Keeper
This TCP server hands out the numbers of mount peer groups in a container cluster, and keeps them across restarts.

A *peer group* is a set of mounts that pass mount events on to each other. Those mounts are its *members*, and the number that identifies it is its *shared number*. A *slave* is a mount that receives a group's events and sends none back. It records that group's number as its *master number*. The agent on each machine tells this server about its groups, members and slaves, and operators can ask what uses a number.

A group is *live* from when it's created until it's *freed*, even while it has no members. Its slaves may outlast it, and they would point to the wrong group if its number were handed out again. So the number is *held* until the last slave that names it is gone. A new group gets the smallest number, from 1 up, that's neither live nor held.

## Try it
Build the server and start it. It makes the folder `data`, and warns that it's starting with nothing.

    stet build
    tmp/main --listen 127.0.0.1:7400 --data data

Connect from another terminal. Any client that sends lines over TCP will do, such as `nc`.

    curl telnet://127.0.0.1:7400

Type each request on the left, and you get the reply on its right.

    CREATE web                 OK 1
    JOIN web node1:/srv        OK 1
    SLAVE web node2:/srv       OK 1
    FREE web                   ERR has_members 1
                               member node1:/srv
    LEAVE web node1:/srv       OK 0
    FREE web                   OK 1 1
    CREATE logs                OK 2
    WHO 1                      OK held group=web members=0 slaves=1
                               slave node2:/srv
    UNSLAVE node2:/srv         OK 1 0
    CREATE cache               OK 1

The group `web` gets number 1, and can't be freed until its member has left. Its slave then holds that number, so `logs` gets 2. Once the slave is gone, `cache` gets 1. Ctrl-C stops the client or the server.

## The protocol
A request is one line of words. You choose the names of groups and mounts, which are 1 to 255 printable ASCII characters with no spaces. A mount's name has to be unique in the cluster, so begin it with its machine and a colon: `n1:/srv` is on `n1`, and `n10:/srv` isn't. A name that has no colon, or begins with one, is on no machine.

Each machine has a *stamp*, which is a number that changes whenever one of its mounts is recorded. It's used to [clear a machine](#clearing-a-machine) safely. A *listing* is a reply that lists mounts or machines, which are sorted by name, byte by byte.

| Request | It does this | `OK` and | `ERR` and |
|-|-|-|-|
| `CREATE group` | Creates an empty group | its number | `exists NUMBER` |
| `JOIN group mount` | Makes the mount a member | the group's number | `no_group`, `other_group NUMBER`, `full` |
| `LEAVE group mount` | Takes a member out | how many are left | `no_group`, `not_member` |
| `SLAVE group mount` | Makes the mount a slave of the group | the master's number | `no_group`, `other_master NUMBER`, `full` |
| `UNSLAVE mount` | Forgets a slave | the number that it named, and how many slaves still do | `not_slave` |
| `RENAME mount new` | Gives a member or a slave a new name | `shared=NUMBER master=NUMBER`, as `TRACE new` would | `no_mount`, `taken` |
| `FREE group` | Ends a group that has no members | its number, and how many slaves still hold that | `no_group`, or `has_members N` and N lines of `member MOUNT` |
| `WHO number` | Says what names a number | `free`, or else `live` or `held` and `group=G members=M slaves=N`, with N lines of `slave MOUNT` | |
| `TRACE mount` | Says what a mount names | `shared=NUMBER master=NUMBER`, with 0 for none | |
| `MACHINES [after]` | Lists the machines | `machines=TOTAL listed=N`, with N lines of `machine NAME mounts=COUNT` | |
| `MOUNTS machine [after]` | Lists a machine's mounts | `mounts=TOTAL stamp=STAMP listed=N`, with N lines of `mount MOUNT shared=NUMBER master=NUMBER` | `no_machine` |
| `DROP machine stamp` | Removes all of a machine's mounts | `mounts=M freed=F released=R` | `no_machine`, `stale` |

In `WHO`, `held` means that the group was freed and the slaves that follow are what keeps its number. A slave that's also a member of a group has `group=G` after its name. `full` means that the group has 100,000 members, or 100,000 slaves.

After a `RENAME`, the mount is a member of the same group and a slave of the same number, whether that's live or held, and its old name can be used again. The new name may be on any machine or on none, and the group may be full. `no_mount` means that the mount is neither a member nor a slave. Otherwise, `taken` means that the new name is one already, as when you rename a mount to itself. The new name's machine gets a new stamp, even if the mount was on it already. A machine that only loses the mount keeps its stamp.

A machine exists while any mount of it is a member or a slave, and a mount that's both counts once. `MACHINES` and `MOUNTS` list the first 1,000 names at most. To go on, give the last one as `after`, and they list only names that sort after it. TOTAL always counts everything. A machine's name with a colon in it is `ERR syntax`.

**Compare the stamps of a machine's pages.** A `RENAME` between two pages of `MOUNTS` can leave a mount on neither, under either name, while TOTAL stays the same. If the stamps differ, list the machine again from the start.

Any request may also get one of these:
- `ERR syntax`: the line isn't a request. The connection is closed, and no later line is run.
- `ERR busy`: its reply would list names, as a `FREE` of a group with members does, and it has waited 5 seconds for room while other clients read theirs. It wasn't run. Earlier replies are sent, the connection is closed, and no later line is run. Connect again to resend it and the lines after it.
- `ERR unavailable`: the disk or memory is full or failing, and nothing was done.
- `ERR in_doubt`: it may or may not have been done, as when there's no reply at all. Send it again: a repeated `CREATE` gives the group's number in `exists`, and a repeated `JOIN` or `SLAVE` changes only its machine's stamp. A `DROP` that was done gets `no_machine` or `stale` the next time. But a repeated `FREE` can end a new, empty group that has been given the same name meanwhile, whose agent then gets `no_group` and has to `CREATE` it again. A `RENAME` that was done gets `no_mount` the next time, and `TRACE` of the new name confirms it. So don't use the old name again until you know: a repeated `RENAME` would find the mount that has it now, and get `taken`, or rename that mount if the new name is no longer in use.

You may send requests without waiting, and the replies come in order. Each succeeds or fails by itself, so wait for a `SLAVE`'s `OK` before you send the `FREE` that relies on it. In a large burst, the server may make you wait to send. If you shut down your sending side, you still get your replies, and there's no time limit for reading a listing. Once a reply can't be sent because you've gone, your later lines aren't run.

**If you give up on a reply, close the connection and wait 10 seconds before you resend.** The server can't always tell that you've gone, so what you sent may still run for about 5 seconds, and would undo anything that you did meanwhile. A slow network or disk can still make a request later than that, and so can a server that's overloaded or has no connection to spare.

## Clearing a machine
When a machine dies or reboots, its slaves go on holding numbers, and its members keep their groups from being freed. To clear it:

1. Read its stamp with `MOUNTS`.
2. Only then decide that its mounts are gone, by checking the machine itself.
3. Send `DROP` with that stamp.

**Read the stamp before you decide.** It changes whenever a `JOIN` or `SLAVE` of one of the machine's mounts succeeds, even a repeated one, or a `RENAME` to a name that's on the machine. A restart keeps it, and an earlier one never comes back, even after the machine has had no mounts. So if the machine's agent records anything after step 1, the `DROP` gets `ERR stale` and removes nothing. Then start again from step 1, and don't just resend it with the new stamp: a stamp that's read after you've decided doesn't protect a machine that came back in between.

This example needs a fresh server, so stop the one above and start it with `--data tmp/clearing`. The first five requests set up two machines, and then `node1` dies.

    CREATE web                 OK 1
    CREATE logs                OK 2
    JOIN web node1:/srv        OK 1
    JOIN logs node1:/log       OK 2
    SLAVE web node2:/srv       OK 1
    MACHINES                   OK machines=2 listed=2
                               machine node1 mounts=2
                               machine node2 mounts=1
    MOUNTS node1               OK mounts=2 stamp=2 listed=2
                               mount node1:/log shared=2 master=0
                               mount node1:/srv shared=1 master=0
    DROP node1 2               OK mounts=2 freed=2 released=1
    WHO 1                      OK held group=web members=0 slaves=1
                               slave node2:/srv

`DROP` takes each mount out of its group, and forgets each as a slave, all in one step. A group that loses its last member is freed, and its number stays held if another slave names it. A group that was empty already stays live. The reply says that M mounts were removed, F groups were freed, and R numbers that were live or held are now neither. It works when memory is short, and never waits for a slow reader.

## Operating it
**Access.** There's no sign-in, so anyone who can reach the port may do everything. Listen only where agents and operators can reach it.

**Stopping.** SIGTERM or Ctrl-C makes a clean stop. The server spends up to 4 seconds answering the requests that it has read, and waits longer only for the disk.

**The data.** It's in the folder that `--data` names, which is `data` by default. Only the server's user can read it, and only one server can use it at a time. A command is on disk before it's answered. After the first start, set `DATA_THERE=1`, so that a missing folder is an error and doesn't restart the numbers from 1.

**Copies.** Copy the data only after a clean stop. It includes a log of the latest commands, and a log whose end is lost or damaged, as in a copy that was made while the server ran, may still open, with or without a warning. The server can then issue numbers and stamps again. The other damage that was tried stops the server.

**Upgrades.** Stop the server cleanly, and start the new build on the same folder. After a crash, first start and stop the old build once. Keep a copy if you may go back, since an older build may not open the data afterward. One that has no `DROP` can't.

**Memory.** All of the state is in memory, and only that limits the number of groups and mounts. The limit is the container's or the machine's, unless you set one, as in `STET_MEMORY=2G`. These sizes were measured with names of 40 characters:

| A million of these | Memory | Disk, after a clean stop |
|-|-|-|
| Groups | 200 MB | 50 MB |
| Members, on 1,000 machines | 260 MB | 50 MB |
| Mounts that are both members and slaves, on 1,000 machines | 450 MB | 100 MB |
| Members, each on a machine of its own | 460 MB | 65 MB |

Commands that add something are refused from about 70% of the limit, so set it well above those sizes. Allow 512 MB or more if groups may be very large, since the longest listing is 52 MB and takes about 110 MB to send. The limit leaves out the system's memory for sockets, which a container counts, so leave room there if thousands of clients send at once.

When memory is short, `CREATE`, `JOIN`, `SLAVE` and every `RENAME` get `ERR unavailable`, and the other requests still work. Buffers and saving the state count too, so a shortage may pass by itself. Otherwise, removing a third of the groups and mounts makes room, with no restart. Removing less may not.

**Exit codes.**

| Code | Meaning |
|-|-|
| 0 | It stopped cleanly. |
| 1 | Something else failed, as when the port is in use. |
| 2 | An option or a setting is wrong, the data is missing though `DATA_THERE=1` is set, or a crash left data that another build has to open first. |
| 3 | Another server is using the data. |
| 4 | The data is damaged. |
| 101 | It panicked, as it does if the saved state contradicts itself. |

## What's proved
These hold for any number of groups and mounts, after any requests. A command is a request that can change something.
- No two live groups share a number, and a group keeps its number until it's freed.
- A new group gets the smallest number that's neither live nor held, and so never one that a slave names.
- A number is held exactly while a slave names it. Its held count is the number of those slaves, and that's the count that `FREE` and `UNSLAVE` answer with.
- A held number keeps the name of the group that it was issued to. A slave keeps its master's number, even if it's renamed, until its own `UNSLAVE` or its machine's `DROP`.
- `FREE` frees a live group exactly if it has no members, and the refusal lists exactly those members.
- Each command that's run gets the `OK` or the refusal that the table above gives it, with the right numbers. src/contract.stet spells out when it gets which.
- A command that gets one of the table's refusals changes nothing. One that succeeds changes no other group's number and no other mount's group or master, apart from what a `DROP` removes.
- `RENAME` gives the new name just the group and master that the old one had, and leaves the old one unknown. It changes no group's number, no count of members or slaves, and no other mount.
- `DROP` succeeds just when it has the machine's stamp. It removes all of that machine's mounts and changes no others, frees just the groups that lose their last member, and counts all that correctly.
- A machine's stamp changes just when a `JOIN` or `SLAVE` of one of its mounts succeeds, or a `RENAME` to a name that's on it. So no command gives a machine a mount and leaves its stamp as it was.
- A stamp never comes back, even after the machine has had no mounts, so a `DROP` with an earlier stamp changes nothing.
- `WHO` finds the right group, its count of members, and just the slaves that name the number, each with its own group. `TRACE` finds the mount's group and master.
- `MACHINES` and `MOUNTS` find exactly the machines and mounts that `TRACE` does, with the right totals, numbers and stamp. Each lists the first 1,000 after the name that it's given, in order.
- A snapshot, which is the saved copy of the state, never contradicts itself. Restoring its rows in order gives the same groups, numbers, held names, members, slaves and stamps.
- Parsing a line, running it and wording its reply never panic, unless memory, the numbers or the stamps run out.

The proofs leave out three things:
- **Restarts.** The rules hold across one only if what was saved comes back whole. Writing a snapshot's rows out and reading them back isn't proved. If the log's end is lost or damaged, numbers and stamps can be issued again.
- **Short memory and a failing disk.** A command may then get `ERR unavailable` or `ERR in_doubt` in place of its answer. It isn't proved that `unavailable` means that nothing was done.
- **The connection.** It isn't proved that a line is read as the right request, that its answer is worded correctly, or that a reply is ever sent. The code that serves connections isn't proved free of panics, or to stay within the memory limit.

## What's checked at run time
- Each row of a snapshot is checked as it loads, and one that contradicts the earlier rows stops the server, by a panic with exit code 101. That's tested on the built program, with eleven kinds of contradiction.

## What's only tested
- That the two examples above run as shown.
- That each line runs the right command, and that the reply is worded and sorted correctly. These are compared with a plain model, on up to 25 groups and 80 mounts.
- That a snapshot's rows reach the disk and come back, and that confirmed commands survive shutdowns, crashes, power failures and disk faults, and that a `DROP` or a `RENAME` is then whole or not done. Also that data from before `DROP` or `RENAME` opens, with stamps that last, that overwritten data stops the server, that its files are private, that `DATA_THERE=1` refuses a missing folder, that two servers can't share one, and that a copy made after a clean stop opens whole.
- Agents that send every kind of command at once, across a restart. Three tests check the held counts at every step, and one of those that a mount which is being renamed has just one name. Another checks that some one order of the requests explains all the replies.
- The rest of the event loop: the order of replies, the longest line, slow readers, how much is listed at once, both timeouts, and shutting down.
- That a listing waits 5 seconds at most, that nothing runs after `ERR busy` or after a reply has bounced, and that clients which give up don't keep new ones out.
- That groups, mounts and machines give their memory back when they're removed, and that removing a third makes room in a full server.
- That bursts, unfinished lines and unread replies from many clients stay within the memory limit.
- The limits, on the built program: the largest group, renaming all of its mounts, a `DROP` of 200,000 mounts, 10,000 connections, listings that wait while other requests go on, and which requests work when memory is short.

That `MOUNTS` and `DROP` take no longer in a large cluster was only measured by hand: among a million mounts, a machine of 1,000 took 1 ms to list and 2 to 3 ms to drop.

## Running the checks
`stet prove` proves the claims, and `stet test --scripts` runs the tests. That leaves out the largest burst, in which 10,000 agents send at once, since it takes over a minute. This runs it in an empty folder, and exits with 0 if it passes:

    stet build
    top=$PWD
    (cd "$(mktemp -d)" && PROGRAM="$top/tmp/main" PORT=7401 stet run "$top/slow/burst.stet")
