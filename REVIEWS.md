# Reviews

## 2027-01-07, of 7868322 (after RENAME)
Three bugs were found, none of them in `RENAME` or in the rules for numbers. Each was seen on the built program.

### Bugs, worst first
**1. Clients that give up on a waiting listing keep their connections, until no agent can connect.**
- Input: make a group with a 255-character name, and 100,000 mounts of `n1`, with 255-character names, that are each its member and its slave. Three clients send `WHO 1`, a second apart, and read 128 KB a second. Then 10,000 times, as a script that times out and retries would: connect, send `MOUNTS n1`, and close. Then connect and send `CREATE b`.
- Right answer: `OK` and a number, at once. Only five clients are still connected. NOTES.md lets long listings wait for a slow reader, but says that other connections' other requests never do.
- What it did: no reply in 90 s, with 10,011 files open. A connection that was already open still worked. New ones were served about a second after the slow readers closed. With a hard limit of 1,024 open files, 1,024 retries do the same. Without the slow readers, those retries do no harm.

**2. A burst from many agents takes the server well past its memory limit.**
- Input: `STET_MEMORY=512M`, `CREATE web`, and 9,999 more connections. Each sends the same 600 lines of `JOIN web n1:/…` (110 bytes a line, 66 KB in all) without waiting, and then the replies are read. The state never has more than 600 mounts.
- Right answer: stay within the limit, and make clients wait if need be. README.md allows sending without waiting and says that 512 MB is enough, and NOTES.md says that 10,000 connections are served at once.
- What it did: resident memory peaked at 690 MB, and 92% of the `JOIN`s got `ERR unavailable`. With 3,000 connections and `STET_MEMORY=128M`, it peaked at 209 MB. It recovered here, where nothing enforces the limit. A container of that size should kill it, which wasn't tried. When 9,000 connections sent the same lines one after another, all got `OK`, in 18 MB.

**3. A log that's cut at the end of a record loses confirmed commands with no warning.**
- Input: on a fresh server, send `CREATE web`, `SLAVE web n1:/a`, `FREE web` and `CREATE logs` (`OK 2`), and kill it with SIGKILL. Cut `data/state_machine.0` to 145 bytes, start with `DATA_THERE=1`, and send `CREATE new`.
- Right answer: at least a warning. NOTES.md accepts that a cut log's numbers are issued again, but says that "the server logs a warning and starts".
- What it did: it printed only `listening on …`, and answered `OK 2`, which is the number of `logs`. Cuts to 90 and 120 bytes did the same. After cuts to 15, 36 and 66 bytes it started empty, just as silently. Every other cut gave a warning or exit code 4.

### Gaps for the owner to decide
Each was tried, and could hurt a user.
- **Should slow readers be able to stop a machine from being cleared?** With just the three readers of bug 1, `MOUNTS n1` had no reply in 40 s, and `DROP` needs its stamp. A listing of one mount was answered at once.
- **Should a damaged log stop the server?** After a crash, one that's cut inside a record starts with a warning, and issues confirmed numbers again. So does one with a single flipped bit in its last record, which NOTES.md doesn't mention.
- **Is it enough to warn against resending?** A resent `FREE` ended a new, empty group of the same name, whose `JOIN` then got `no_group`. A swap of two names, as `RENAME x t`, `RENAME y x` and `RENAME t y`, swapped them back when it was resent, with `OK` each time.
- **Should replacing the data folder under a running server be caught sooner?** After the folder was moved away and a copy put in its place, one more `CREATE` got `OK 2` before the server logged an error and refused the next. A restart on the copy issued 2 again. Removing the folder, or replacing just its files, was caught at once.
- **Is an upgrade after a crash easy enough?** The new build exits with 2, as README.md warns. If it's then started with `DATA_NEW_RULES=1` and killed straight after its first reply, both builds may refuse the data, so the error's advice to start the other build fails. Setting it once more opened the data, with nothing lost.
- **Should there be a sign-in?** Any client that can reach the port can read a stamp and `DROP` that machine, or `RENAME` its mounts.

### What else was tried, and held
- The ticket's cases, and 270,000 random requests of every kind against a separate model, with odd and longest names, across 180 kills and clean stops.
- Odd lines: Unicode spaces, control bytes, numbers that overflow, 1,024 and 1,025 bytes, and a last line with no ending.
- 16 agents that made 1.4 million `RENAME`s at once, across 30 kills and clean stops. Each mount always had one name, and no confirmed `RENAME` was lost.
- Full memory, at limits of 90 to 512 MB: the longest listings, restarts, and a `DROP` of 524,289 mounts. The longest listing took a 256 MB server past its limit, as README.md warns, but not one of 512 MB. Also filling and nearly emptying a server 25 times.
- A file size limit in place of a full disk, a limit of 64 open files, a second server through a link to the data, a small snapshot cut at every byte, and data from the builds before `DROP` and before `RENAME`.

## 2027-01-07, of 57b24ba (the same code, looking where the first review didn't)
Two more bugs were found, and each was seen on the built program. The three above still stand, since the code hasn't changed.

### Bugs, worst first
**1. A request from a connection that closed minutes ago still runs, so a number that a slave names is issued again.**
- Input: make the group and the three slow readers of the first review's bug 1. Then:
  1. Send `CREATE web`, a `JOIN web` for each of `n2:/0` to `n2:/100`, and `SLAVE web n2:/a`.
  2. On a new connection, send `MOUNTS n2` and `UNSLAVE n2:/a` together. There's no reply in 5 s, so close it.
  3. On another connection, send it again, as README.md says to: `UNSLAVE n2:/a` gets `OK 2 0`.
  4. Use the mount again: `CREATE logs` gets `OK 3`, `SLAVE logs n2:/a` gets `OK 3`, and `FREE logs` gets `OK 3 1`. Two minutes later, `WHO 3` still says `held`.
  5. Let the slow readers finish. Send `TRACE n2:/a` and `CREATE new`.
- Right answer: `OK shared=0 master=3` and `OK 4`. The `SLAVE` was confirmed, and nobody asked to undo it afterward. README.md says that a request with no reply "may or may not have been done", and not that it may still be done after its repeat was answered. SPEC.md reuses a number only when no slave names it.
- What it did: `OK shared=0 master=0` and `OK 3`, with nothing logged. The `UNSLAVE` of step 2 took effect two minutes after its connection had closed. It did so after a reset too. Without the slow readers, both answers were right.

**2. A full server still refuses to grow after nearly half of its groups are freed, until it's restarted.**
- Input: `STET_MEMORY=512M`. Send `CREATE g1`, `CREATE g2` and so on until they keep getting `ERR unavailable`, which was after 2,654,209. `FREE` the odd ones from `g1` to `g2399999`, which is 45% of them, and each gets `OK`. Send `CREATE new` and `JOIN g2 n1:/a`.
- Right answer: `OK 1` and `OK 2`. NOTES.md says "Removing groups and mounts makes room, with no restart."
- What it did: both got `ERR unavailable`, and still did after two idle minutes. Resident memory had risen from 352 to 361 MB. After a restart with the same limit it was 218 MB, and 1,200,000 more groups fitted.
- `DROP` shows it too. With 524,289 groups, each with one mount that's its member and its slave, on 100 machines, `CREATE` was still refused after 17 machines were dropped, and worked after 18. All these names were short: with group names of 36 characters, freeing 5% was enough.

### Gaps for the owner to decide
Each was tried, and could hurt a user.
- **Should a listing wait when it would fit?** Beside just two slow readers of the longest listing (105 MB in all), a `WHO` of 60,000 short names had no reply in 60 s. It's under 1 MB, and NOTES.md's limit is 128 MB. A `MOUNTS` of 101 mounts then waited behind it. Clients that don't read have the same effect: after 300 asked for a listing of under 2 MB, another client's `MOUNTS` had no reply in 200 s.
- **Should README.md say to compare the stamps of a listing's pages?** With `n1:/0001` to `n1:/1500`, a `RENAME n1:/1500 n1:/0000` between the two pages of `MOUNTS n1` left that mount on neither page, under either name. Both pages said `mounts=1500`, but their stamps differed.

### What else was tried, and held
- 325 runs of six agents, while the server's reads, writes, syncs and truncations were made to fail or to kill it, and then a restart. None of 10 million `OK`s was lost, and none of 2.7 million commands that got `ERR unavailable` had been done. When its log couldn't be read either, the server exited with 1, and the next start was whole.
- Each data file removed, emptied, zeroed, swapped with the other, or replaced by a link, after a crash and after a clean stop. The server either refused to start or had lost nothing. An older copy of the data opens as it was then, with no warning.
- SIGTERM while 20 agents sent without waiting: every command that was done got its reply.
- Full memory: six rounds of filling with names of other lengths, removals beside an unread longest listing, and restarts from a snapshot larger than the state.
- 10 million mounts, in 3 GB: the longest pause was 1.3 s, a shutdown took 9 s, and a start 18 s. With `STET_MEMORY=512M`, that data still loaded, into 3 GB, with a warning.
- Paging through a million machines, 5,000 listings at once, and 9,000 connections left open after a listing.
- The 10-minute timeout in real time, readers of 5 to 64 KB a second, and odd values of `--listen`, `--data` and `DATA_THERE`.
