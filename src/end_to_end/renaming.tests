// RENAME, and what it does to listings and stamps.
import tasks
import server/scenarios
import ./helpers { Stop, restart, send, stamp_of, with_server }

with scenarios

test "a renamed mount keeps its group and its master, and its old name can be used again" {
  with_server(() => {
    expect send("a", "CREATE web\nCREATE logs\nCREATE old") == "OK 1\nOK 2\nOK 3"
    for line in [
      "JOIN web n1:/a",
      "JOIN web n2:/a",
      "JOIN web srv",
      "JOIN logs n1:/stage",
      "SLAVE web n1:/stage",
      "SLAVE old n2:/d",
      "FREE old",
    ] {
      expect send("a", line).starts_with("OK")
    }

    expect send("a", "RENAME n1:/stage n1:/pod") == "OK shared=2 master=1"
    expect send("a", "TRACE n1:/stage") == "OK shared=0 master=0"
    expect send("a", "WHO 1") == "OK live group=web members=3 slaves=1\nslave n1:/pod group=logs"
    expect send("a", "FREE logs") == "ERR has_members 1\nmember n1:/pod"

    expect send("a", "RENAME n2:/d n2:/e") == "OK shared=0 master=3"
    expect send("a", "WHO 3") == "OK held group=old members=0 slaves=1\nslave n2:/e"
    expect send("a", "CREATE x") == "OK 4"

    expect send("a", "RENAME n1:/stage n1:/pod\nRENAME n9:/a n9:/a") == "ERR no_mount\nERR no_mount"
    expect send("a", "RENAME n1:/a n2:/e\nRENAME n1:/a n1:/a") == "ERR taken\nERR taken"
    expect send("a", "TRACE n1:/a") == "OK shared=1 master=0"
    expect send("other", "RENAME n1:/a") == "ERR syntax"

    expect send("a", "RENAME srv n3:/srv") == "OK shared=1 master=0"
    expect send("a", "MACHINES")
      == "OK machines=3 listed=3\nmachine n1 mounts=2\nmachine n2 mounts=2\nmachine n3 mounts=1"
    expect send("a", "RENAME n3:/srv n1:/srv") == "OK shared=1 master=0"
    expect send("a", "MACHINES")
      == "OK machines=2 listed=2\nmachine n1 mounts=3\nmachine n2 mounts=2"

    restart(each(Stop.all))
    expect send("b", "TRACE n1:/srv\nTRACE srv") == "OK shared=1 master=0\nOK shared=0 master=0"
    expect send("b", "JOIN x n1:/stage") == "OK 4"
    expect send("b", "UNSLAVE n2:/d\nUNSLAVE n2:/e\nCREATE y") == "ERR not_slave\nOK 3 0\nOK 3"
  })
}

test "a repeated RENAME finds the mount that has the old name now" {
  with_server(() => {
    expect send("a", "CREATE a\nCREATE b\nJOIN a n1:/x") == "OK 1\nOK 2\nOK 1"
    expect send("a", "RENAME n1:/x n1:/y\nJOIN b n1:/x") == "OK shared=1 master=0\nOK 2"
    expect send("a", "RENAME n1:/x n1:/y") == "ERR taken"
    expect send("a", "LEAVE a n1:/y\nRENAME n1:/x n1:/y") == "OK 0\nOK shared=2 master=0"
  })
}

test "a RENAME between two pages can leave a mount on neither, and then their stamps differ" {
  with_server(() => {
    mounts = List.filled_by(1_500, i => "n1:/{(i + 1).zero_pad(4)}")
    _ = send("a", "CREATE x\n{mounts.map(mount => "JOIN x {mount}").join("\n")}")
    lines = mounts.map(mount => "\nmount {mount} shared=1 master=0")
    first = stamp_of("a", "n1")
    expect send("a", "MOUNTS n1")
      == "OK mounts=1500 stamp={first} listed=1000{lines[..1_000].join("")}"

    expect send("a", "RENAME n1:/1500 n1:/0000") == "OK shared=1 master=0"
    second = stamp_of("a", "n1")
    expect second != first
    expect send("a", "MOUNTS n1 n1:/1000")
      == "OK mounts=1500 stamp={second} listed=499{lines[1_000..1_499].join("")}"
  })
}

test "a late DROP doesn't remove a mount that has been renamed onto its machine" {
  with_server(() => {
    _ = send("a", "CREATE red\nJOIN red n1:/a\nJOIN red n2:/a\nJOIN red plain")
    stamp = stamp_of("a", "n1")
    expect send("a", "RENAME {each("n1:/a", "n2:/a", "plain")} n1:/new") == "OK shared=1 master=0"
    restart(each(Stop.shutdown, Stop.crash))
    expect send("b", "DROP n1 {stamp}\nTRACE n1:/new") == "ERR stale\nOK shared=1 master=0"
  })
}

test "a DROP still clears a machine that a mount has been renamed off, and spares that mount" {
  with_server(() => {
    _ = send("a", "CREATE red\nJOIN red n1:/a\nJOIN red n1:/b")
    stamp = stamp_of("a", "n1")
    new_name = each("n10:/b", "n1", ":n1:/b")
    expect send("a", "RENAME n1:/b {new_name}") == "OK shared=1 master=0"
    expect send("a", "DROP n1 {stamp}") == "OK mounts=1 freed=0 released=0"
    expect send("a", "TRACE {new_name}") == "OK shared=1 master=0"
  })
}

test "when two RENAMEs race for one mount or one name, only one of them succeeds" {
  with_server(() => {
    _ = send("a", "CREATE red\nJOIN red a\nJOIN red b")
    (rival, refusal) = each(("RENAME a d", "ERR no_mount"), ("RENAME b c", "ERR taken"))
    replies = simulate(only: [], () => tasks.map(["RENAME a c", rival], line => send(line, line)))
    expect replies.sorted() == [refusal, "OK shared=1 master=0"]
    expect send("a", "WHO 1") == "OK live group=red members=2 slaves=0"
  })
}

test "a DROP that races a RENAME onto its machine never removes the renamed mount" {
  with_server(() => {
    _ = send("a", "CREATE red\nJOIN red n1:/a\nJOIN red plain")
    lines = ["DROP n1 {stamp_of("a", "n1")}", "RENAME plain n1:/b"]
    replies = simulate(only: [], () => tasks.map(lines, line => send(line, line)))
    expect replies[0] == "ERR stale" or replies[0] == "OK mounts=1 freed=0 released=0"
    expect replies[1] == "OK shared=1 master=0" and send("a", "TRACE n1:/b") == replies[1]
  })
}
