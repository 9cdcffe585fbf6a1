// Machines, their stamps and DROP.
import tasks
import server/scenarios
import ./helpers { Stop, n1_mounts, restart, send, set_up_machines, stamp_of, with_server }

with scenarios

test "a machine exists while any of its mounts is a member or a slave" {
  with_server(() => {
    _ = send("a", "CREATE red\nJOIN red plain\nJOIN red :/a\nSLAVE red :n1:/a")
    expect send("a", "MACHINES") == "OK machines=0 listed=0"

    _ = send("a", "JOIN red n1:\nJOIN red n1:a:b\nSLAVE red n1:a:b")
    expect send("a", "MACHINES") == "OK machines=1 listed=1\nmachine n1 mounts=2"

    (first, last) = each(("LEAVE red", "UNSLAVE"), ("UNSLAVE", "LEAVE red"))
    _ = send("a", "LEAVE red n1:\n{first} n1:a:b")
    expect send("a", "MACHINES") == "OK machines=1 listed=1\nmachine n1 mounts=1"
    _ = send("a", "{last} n1:a:b")
    expect send("a", "MACHINES") == "OK machines=0 listed=0"
  })
}

test "machines are listed 1,000 at a time" {
  with_server(() => {
    names = List.filled_by(1_001, i => "n{i}")
    _ = send("a", "CREATE red\n{names.map(name => "JOIN red {name}:/a").join("\n")}")
    lines = names.sorted().map(name => "\nmachine {name} mounts=1")
    expect send("a", "MACHINES") == "OK machines=1001 listed=1000{lines[..1_000].join("")}"
    expect send("a", "MACHINES n0") == "OK machines=1001 listed=1000{lines[1..].join("")}"
    expect send("a", "MACHINES n998x") == "OK machines=1001 listed=1\nmachine n999 mounts=1"
    expect send("a", "MACHINES n999") == "OK machines=1001 listed=0"
  })
}

test "a stamp changes just when one of the machine's mounts is recorded" {
  with_server(() => {
    _ = send("a", "CREATE red\nCREATE green\nJOIN red n1:/a\nSLAVE red n1:/b\nSLAVE green n1:/c")
    before = stamp_of("a", "n1")
    (line, changes) = each(
      ("JOIN red n1:/a", true),
      ("JOIN red n1:/b", true),
      ("SLAVE red n1:/b", true),
      ("SLAVE red n1:/d", true),
      ("RENAME n1:/a n1:/d", true),
      ("JOIN green n1:/a", false),
      ("SLAVE green n1:/b", false),
      ("JOIN blue n1:/d", false),
      ("JOIN red n10:/a", false),
      ("SLAVE red n1", false),
      ("LEAVE red n1:/a", false),
      ("UNSLAVE n1:/b", false),
      ("FREE green", false),
      ("RENAME n1:/a n2:/a", false),
      ("RENAME n1:/a n1:/a", false),
      ("RENAME n1:/d n1:/e", false),
    )
    _ = send("a", line)
    expect (stamp_of("a", "n1") != before) == changes
  })
}

test "a restart keeps a stamp, and a machine that comes back gets none of its earlier ones" {
  with_server(() => {
    stop = each(Stop.all)
    _ = send("a", "CREATE red")
    var earlier = Set<Int>()
    for round in 0..3 {
      for _ in 0..2 {
        expect send("before-{round}", "JOIN red n1:/a") == "OK 1"
        expect earlier.add(stamp_of("before-{round}", "n1"))
      }

      stamp = stamp_of("before-{round}", "n1")
      restart(stop)
      expect stamp_of("after-{round}", "n1") == stamp
      expect send("after-{round}", "LEAVE red n1:/a\nMOUNTS n1") == "OK 0\nERR no_machine"
      restart(stop)
    }
  })
}

test "an operator lists a machine and drops it, and a late DROP does nothing" {
  with_server(() => {
    stop = each(Stop.all)
    set_up_machines()
    expect send("a", "MACHINES")
      == "OK machines=3 listed=3\nmachine n1 mounts=5\nmachine n10 mounts=1\nmachine n2 mounts=1"
    expect send("a", "MACHINES n10") == "OK machines=3 listed=1\nmachine n2 mounts=1"

    first = stamp_of("a", "n1")
    expect send("a", "MOUNTS n1") == "OK mounts=5 stamp={first} listed=5{n1_mounts.join("")}"
    expect send("a", "MOUNTS n1 n1:/cc")
      == "OK mounts=5 stamp={first} listed=2{n1_mounts[3..].join("")}"
    expect send("a", "MOUNTS n3") == "ERR no_machine"
    expect send("other", "MOUNTS n1:/a") == "ERR syntax"

    expect send("a", "JOIN logs n1:/a\nJOIN web n10:/a") == "ERR other_group 1\nOK 1"
    expect stamp_of("a", "n1") == first
    expect send("a", "JOIN web n1:/a\nDROP n1 {first}") == "OK 1\nERR stale"
    second = stamp_of("a", "n1")
    expect second != first
    expect send("a", "MOUNTS n1") == "OK mounts=5 stamp={second} listed=5{n1_mounts.join("")}"

    restart(stop)
    expect send("b", "DROP n1 {second}") == "OK mounts=5 freed=2 released=2"
    expect send("b", "WHO 1") == "OK live group=web members=2 slaves=0"
    expect send("b", "WHO 2") == "OK held group=logs members=0 slaves=1\nslave n2:/b"
    expect send("b", "WHO 5") == "OK live group=idle members=0 slaves=0"
    expect send("b", "TRACE n1") == "OK shared=1 master=0"
    expect send("b", "CREATE x\nCREATE y\nCREATE z") == "OK 3\nOK 4\nOK 6"
    expect send("b", "DROP n1 {second}") == "ERR no_machine"

    restart(stop)
    expect send("c", "JOIN web n1:/a") == "OK 1"
    expect send("c", "DROP n1 {first}\nDROP n1 {second}") == "ERR stale\nERR stale"
    expect send("c", "TRACE n1:/a") == "OK shared=1 master=0"
  })
}

test "a number that one DROP leaves held is released by another, after a crash" {
  with_server(() => {
    expect send("a", "CREATE web\nJOIN web n1:/a\nSLAVE web n2:/a") == "OK 1\nOK 1\nOK 1"
    (first, second) = (stamp_of("a", "n1"), stamp_of("a", "n2"))
    expect send("a", "DROP n1 {first}\nCREATE web") == "OK mounts=1 freed=1 released=0\nOK 2"

    restart(:crash)
    expect send("b", "DROP n2 {second}") == "OK mounts=1 freed=0 released=1"
    expect send("b", "WHO 2\nCREATE logs") == "OK live group=web members=0 slaves=0\nOK 1"
  })
}

test "mounts are listed 1,000 at a time, and a LEAVE doesn't make their stamp stale" {
  with_server(() => {
    mounts = List.filled_by(2_500, i => "n4:/{(i + 1).zero_pad(4)}")
    _ = send("a", "CREATE x\n{mounts.map(mount => "JOIN x {mount}").join("\n")}")
    stamp = stamp_of("a", "n4")
    lines = mounts.map(mount => "\nmount {mount} shared=1 master=0")
    head = "OK mounts=2500 stamp={stamp}"
    expect send("a", "MOUNTS n4") == "{head} listed=1000{lines[..1_000].join("")}"
    expect send("a", "MOUNTS n4 n4:/1000") == "{head} listed=1000{lines[1_000..2_000].join("")}"
    expect send("a", "MOUNTS n4 n4:/2000") == "{head} listed=500{lines[2_000..].join("")}"
    expect send("a", "MOUNTS n4 n4:/2500") == "{head} listed=0"

    expect send("a", "LEAVE x n4:/0001") == "OK 2499"
    expect send("a", "DROP n4 {stamp}\nWHO 1") == "OK mounts=2499 freed=1 released=1\nOK free"
  })
}

test "a DROP that races a rebooted agent never removes what that agent was told it had recorded" {
  with_server(() => {
    _ = send("a", "CREATE red\nJOIN red n1:/a\nJOIN red n1:/b\nJOIN red n2:/a")
    lines = ["DROP n1 {stamp_of("a", "n1")}", "JOIN red n1:/a", "WHO 1"]
    replies = simulate(only: [], () => tasks.map(lines, line => send(line, line)))
    expect replies[1] == "OK 1" and send("a", "TRACE n1:/a") == "OK shared=1 master=0"

    counts = if replies[0] == "ERR stale" { [3, 3, 3] } else { [3, 1, 2] }
    expect replies[0] == "ERR stale" or replies[0] == "OK mounts=2 freed=0 released=0"
    expect counts.any(count => replies[2] == "OK live group=red members={count} slaves=0")
    expect send("a", "WHO 1") == "OK live group=red members={counts[2]} slaves=0"
  })
}
