// These tests run the real main on a simulated network, disk and clock.
import tasks
import server/scenarios {
  checkpoint, close, kill, power_loss, read_file_bytes, run_command, send_sigterm, set_disk_fault,
  start, wait, write_bytes, write_bytes_until, write_file,
}
import ./model { Model, Step }

with scenarios

fn with_server(scenario: fn()) {
  scenarios.run(main, settings: ["--listen", "127.0.0.1:8090"], scenario)
}

// Sends lines on the named connection, which stays open. Returns the replies without their last
// line ending, or an empty text if there were none.
fn send(connection: Str, lines: Str) -> Text {
  write_bytes(connection, "{lines}\n", 10s).bytes().utf8_lossy().trim_end()
}

type Stop = shutdown | crash | power_failure

fn restart(stop: Stop) {
  match stop {
    :shutdown => send_sigterm()
    :crash => kill()
    :power_failure => power_loss()
  }

  start([])
}

test "groups are numbered from 1, and a name is only created once" {
  with_server(() => {
    expect send("a", "CREATE red\nCREATE green") == "OK 1\nOK 2"
    expect send("b", "CREATE red") == "ERR exists 1"
  })
}

test "numbering goes on after a shutdown, a kill and a power failure" {
  with_server(() => {
    expect send("a", "CREATE red") == "OK 1"
    send_sigterm()
    start([])
    expect send("b", "CREATE green") == "OK 2"
    kill()
    start([])
    expect send("c", "CREATE blue") == "OK 3"
    power_loss()
    start([])
    expect send("d", "CREATE red\nCREATE gray") == "ERR exists 1\nOK 4"
  })
}

test "freed numbers are reused smallest first, even after a restart" {
  with_server(() => {
    expect send("a", "CREATE a\nCREATE b\nCREATE c\nCREATE d") == "OK 1\nOK 2\nOK 3\nOK 4"
    expect send("a", "FREE c\nFREE a\nFREE a") == "OK 3 0\nOK 1 0\nERR no_group"
    send_sigterm()
    start([])
    expect send("b", "CREATE c\nCREATE e\nCREATE f") == "OK 1\nOK 3\nOK 5"
  })
}

test "a repeated FREE ends a new, empty group of the same name" {
  with_server(() => {
    expect send("a", "CREATE w\nFREE w\nCREATE w") == "OK 1\nOK 1 0\nOK 1"
    expect send("a", "FREE w\nJOIN w n1:/a") == "OK 1 0\nERR no_group"
  })
}

test "a group can't be freed until its last member has left, and the refusal lists the members" {
  with_server(() => {
    expect send("a", "CREATE red\nJOIN red n2:/m\nJOIN red n1:/m") == "OK 1\nOK 1\nOK 1"
    expect send("a", "FREE red") == "ERR has_members 2\nmember n1:/m\nmember n2:/m"
    send_sigterm()
    start([])
    expect send("b", "LEAVE red n1:/m") == "OK 1"
    expect send("b", "FREE red") == "ERR has_members 1\nmember n2:/m"
    expect send("b", "LEAVE red n2:/m\nFREE red") == "OK 0\nOK 1 0"
  })
}

test "a mount is a member of one group at most, and joining it again changes nothing" {
  with_server(() => {
    expect send("a", "CREATE red\nCREATE green") == "OK 1\nOK 2"
    expect send("a", "JOIN red m\nJOIN red m") == "OK 1\nOK 1"
    expect send("a", "JOIN green m\nLEAVE green m") == "ERR other_group 1\nERR not_member"
    expect send("a", "JOIN blue m\nLEAVE blue m") == "ERR no_group\nERR no_group"
    expect send("a", "LEAVE red m\nLEAVE red m") == "OK 0\nERR not_member"
  })
}

test "a freed number is held until the last slave that names it is gone" {
  with_server(() => {
    expect send("a", "CREATE red\nSLAVE red s1\nSLAVE red s2") == "OK 1\nOK 1\nOK 1"
    expect send("a", "FREE red\nSLAVE red s3") == "OK 1 2\nERR no_group"
    expect send("a", "CREATE red") == "OK 2"
    send_sigterm()
    start([])
    expect send("b", "UNSLAVE s1\nCREATE green") == "OK 1 1\nOK 3"
    expect send("b", "UNSLAVE s2\nCREATE blue") == "OK 1 0\nOK 1"
  })
}

test "a live group keeps its number when its last slave goes" {
  with_server(() => {
    expect send("a", "CREATE red\nSLAVE red s\nUNSLAVE s") == "OK 1\nOK 1\nOK 1 0"
    expect send("a", "CREATE green") == "OK 2"
  })
}

test "a slave has one master, and counts once however often it's recorded" {
  with_server(() => {
    expect send("a", "CREATE red\nCREATE green") == "OK 1\nOK 2"
    expect send("a", "SLAVE red s\nSLAVE red s\nSLAVE green s") == "OK 1\nOK 1\nERR other_master 1"
    expect send("a", "UNSLAVE s\nUNSLAVE s") == "OK 1 0\nERR not_slave"
  })
}

test "an operator can ask what names a number, and why it's held" {
  with_server(() => {
    _ = send(
      "agent",
      "CREATE red\nCREATE green\nJOIN red m\nJOIN green s2\nSLAVE red s2\nSLAVE red s1",
    )
    slaves = "slaves=2\nslave s1\nslave s2 group=green"
    expect send("operator", "WHO 1") == "OK live group=red members=1 {slaves}"

    _ = send("agent", "LEAVE red m\nFREE red\nCREATE red")
    expect send("operator", "WHO 1") == "OK held group=red members=0 {slaves}"
    expect send("operator", "WHO 3") == "OK live group=red members=0 slaves=0"

    _ = send("agent", "UNSLAVE s1\nUNSLAVE s2")
    expect send("operator", "WHO 1\nWHO 9223372036854775807") == "OK free\nOK free"
  })
}

test "a mount can be traced to its group and its master" {
  with_server(() => {
    _ = send("agent", "CREATE red\nCREATE green\nJOIN green m\nSLAVE red m\nFREE red")
    expect send("operator", "TRACE m\nTRACE other") == "OK shared=2 master=1\nOK shared=0 master=0"
  })
}

test "a slave that races a free either holds the number or is refused" {
  with_server(() => {
    expect send("a", "CREATE red") == "OK 1"
    replies =
      simulate(only: [], () => tasks.map(["SLAVE red s", "FREE red"], line => send(line, line)))
    outcome = replies + [send("a", "CREATE green")]
    expect outcome == ["OK 1", "OK 1 1", "OK 2"] or outcome == ["ERR no_group", "OK 1 0", "OK 1"]
  })
}

test "when a join and a free race, only one of them succeeds" {
  with_server(() => {
    expect send("a", "CREATE red") == "OK 1"
    replies =
      simulate(only: [], () => tasks.map(["JOIN red m", "FREE red"], line => send(line, line)))
    expect replies == ["OK 1", "ERR has_members 1\nmember m"]
      or replies == ["ERR no_group", "OK 1 0"]
  })
}

test "agents that create groups at once get different numbers" {
  with_server(() => {
    replies = simulate(only: [], () => tasks.map_index(3, i => send("agent-{i}", "CREATE g{i}")))
    expect replies.sorted() == ["OK 1", "OK 2", "OK 3"]
  })
}

test "a line that isn't a request closes the connection, and the lines after it aren't run" {
  with_server(() => {
    bad_line = each("POST / HTTP/1.1", "CREATE", "", "CREATE {"x".repeat(2_000)}")
    reply = write_bytes("a", "CREATE red\n{bad_line}\nCREATE green\n", 1s)
    expect reply.bytes() == "OK 1\nERR syntax\n"
    expect reply.is_closed()
    expect send("b", "CREATE green") == "OK 2"
  })
}

test "a request may arrive in pieces, and end in CR LF" {
  with_server(() => {
    expect write_bytes("a", "CREATE r", 1s).bytes() == ""
    expect send("a", "ed\r") == "OK 1"
    expect send("a", "CREATE red") == "ERR exists 1"
  })
}

test "a line may be 1,024 bytes long with its ending, and no longer" {
  with_server(() => {
    ending = each("\n", "\r\n")
    longest = "CREATE red".pad_end(1_024 - ending.size) + ending
    expect write_bytes("a", longest, 1s).bytes() == "OK 1\n"

    reply = write_bytes("a", "FREE red".pad_end(1_025 - ending.size) + ending, 1s)
    expect reply.bytes() == "ERR syntax\n" and reply.is_closed()
    expect send("b", "CREATE red") == "ERR exists 1"
  })
}

test "a connection is closed after 10 minutes of silence, and what it made stays" {
  with_server(() => {
    expect send("a", "CREATE red") == "OK 1"
    wait(9m + 55s)
    expect send("a", "JOIN red m") == "OK 1"  // The 10 minutes start again.
    wait(9m + 55s)
    expect not write_bytes("a", "", 1s).is_closed()
    wait(5s)
    expect write_bytes("a", "", 1s).is_closed()
    expect send("b", "TRACE m") == "OK shared=1 master=0"
  })
}

// Creates the group "big", whose listing takes several write buffers. Returns that listing.
fn create_big_group() -> Text {
  mounts = List.filled_by(600, i => "{i.zero_pad(3)}{"x".repeat(250)}")
  expect send("builder", "CREATE big") == "OK 1"
  for some_mounts in mounts.chunks(200) {
    _ = send("builder", some_mounts.map(mount => "JOIN big {mount}").join("\n"))
  }

  "ERR has_members 600\n{mounts.map(mount => "member {mount}\n").join("")}"
}

test "long replies arrive whole and in order, before the connection is closed" {
  with_server(() => {
    listing = create_big_group()
    reply = write_bytes("a", "FREE big\nCREATE red\nFREE big\nBYE\n", 10s)
    expect reply.bytes() == "{listing}OK 2\n{listing}ERR syntax\n"
    expect reply.is_closed()
  })
}

test "a client that doesn't read holds up only itself" {
  with_server(() => {
    listing = create_big_group()
    first_part = write_bytes("slow", "{"FREE big\n".repeat(6)}CREATE late\n", 0s).bytes()
    wait(1s)
    expect send("quick", "CREATE early\nWHO 3") == "OK 2\nOK free"

    rest = write_bytes("slow", "", 10s).bytes()
    expect first_part + rest == "{listing.repeat(6)}OK 3\n"
  })
}

test "a client that stops reading is disconnected, and its later requests aren't run" {
  with_server(() => {
    _ = create_big_group()
    _ = write_bytes("stuck", "{"FREE big\n".repeat(6)}CREATE late\n", 0s)
    wait(2m)
    expect write_bytes("stuck", "", 10s).is_closed()
    expect send("quick", "WHO 2") == "OK free"
  })
}

test "a request behind a listing isn't run when its client hangs up without reading that" {
  with_server(() => {
    _ = create_big_group()
    _ = write_bytes("gone", "{"FREE big\n".repeat(2)}CREATE late\n", 0s)
    wait(3s)
    close("gone")
    wait(1s)
    expect send("quick", "WHO 2") == "OK free"
  })
}

test "a client may leave a reply unread for 30 seconds" {
  with_server(() => {
    listing = create_big_group()
    (pause, is_kept) = each((29s, true), (31s, false))
    first_part = write_bytes("slow", "FREE big\n".repeat(6), 0s).bytes()
    wait(pause)
    rest = write_bytes("slow", "", 10s)
    expect rest.is_closed() == not is_kept
    expect (first_part + rest.bytes() == listing.repeat(6)) == is_kept
  })
}

test "a burst that takes several batches is answered in order" {
  with_server(() => {
    requests = List.filled_by(2_500, i => "CREATE g{i}").join("\n")
    expect send("a", requests) == List.filled_by(2_500, i => "OK {i + 1}").join("\n")
  })
}

test "a burst of FREEs shares its waits for the disk, as other commands do" {
  with_server(() => {
    _ = send("a", List.filled_by(1_000, i => "CREATE g{i}").join("\n"))
    set_disk_fault(:slow(10ms))
    requests = List.filled_by(1_000, i => "FREE g{i}\n").join("")
    replies = List.filled_by(1_000, i => "OK {i + 1} 0\n").join("")
    reply = write_bytes_until("a", requests, 200ms, each => each.bytes() == replies)
    expect reply.bytes().size == replies.size and reply.bytes() == replies
  })
}

test "a request that's cut off by a disconnect isn't run" {
  with_server(() => {
    expect write_bytes("a", "CREATE red\nFREE red", 1s).bytes() == "OK 1\n"
    close("a")
    expect send("b", "CREATE red") == "ERR exists 1"
  })
}

test "a shutdown answers the requests that it has read" {
  with_server(() => {
    expect send("a", "CREATE red") == "OK 1"
    set_disk_fault(:slow(500ms))
    (reply, _) = tasks.all(
      () => write_bytes_until(
        "a",
        "{"FREE none\n".repeat(5)}CREATE green\n",
        10s,
        each => each.is_closed(),
      ),
      () => {
        wait(100ms)
        send_sigterm()
      },
    )
    expect reply.bytes() == "{"ERR no_group\n".repeat(5)}OK 2\n"
  })
}

test "a shutdown doesn't wait long for a client that's idle or doesn't read" {
  with_server(() => {
    _ = create_big_group()
    _ = write_bytes("stuck", "FREE big\n".repeat(6), 0s)
    wait(1s)
    since = checkpoint()
    send_sigterm()
    expect since.exit_codes() == [0]
    elapsed_ms = checkpoint().at - since.at
    expect elapsed_ms < 5_000
  })
}

test "a command that can't be saved is refused, and queries go on" {
  with_server(() => {
    expect send("a", "CREATE red\nSLAVE red s\nFREE red") == "OK 1\nOK 1\nOK 1 1"
    set_disk_fault(:full)
    expect send("a", "UNSLAVE s") == "ERR unavailable"
    expect send("a", "TRACE s") == "OK shared=0 master=1"

    set_disk_fault(:ok)
    wait(10s)
    expect send("a", "CREATE green") == "OK 2"
  })
}

test "a command isn't answered until the disk has it, however long that takes" {
  with_server(() => {
    expect send("a", "CREATE red") == "OK 1"
    set_disk_fault(:slow(40s))
    expect write_bytes("a", "CREATE green\n", 35s).bytes() == ""
    set_disk_fault(:ok)
    expect write_bytes("a", "", 2m).bytes() == "OK 2\n"
  })
}

test "an agent is told when a failing disk leaves its command in doubt" {
  with_server(() => {
    expect send("a", "CREATE red") == "OK 1"
    set_disk_fault(:error)
    expect write_bytes("a", "CREATE green\n", 1m).bytes() == "ERR in_doubt\n"
  })
}

// ## Machines

test "a machine exists while any of its mounts is a member or a slave" {
  with_server(() => {
    _ = send("a", "CREATE red\nJOIN red plain\nJOIN red :/a\nSLAVE red :n1:/a")
    expect send("a", "MACHINES") == "OK machines=0 listed=0"

    _ = send("a", "JOIN red n1:\nJOIN red n1:a:b\nSLAVE red n1:a:b")
    expect send("a", "MACHINES") == "OK machines=1 listed=1\nmachine n1 mounts=2"

    (first, last) = each(("LEAVE red", "UNSLAVE"), ("UNSLAVE", "LEAVE red"))
    _ = send("a", "LEAVE red n1:\n{first} n1:a:b")
    expect send("a", "MACHINES") == "OK machines=1 listed=1\nmachine n1 mounts=1"
    _ = send("a", "{last} n1:a:b")
    expect send("a", "MACHINES") == "OK machines=0 listed=0"
  })
}

test "machines are listed 1,000 at a time" {
  with_server(() => {
    names = List.filled_by(1_001, i => "n{i}")
    _ = send("a", "CREATE red\n{names.map(name => "JOIN red {name}:/a").join("\n")}")
    lines = names.sorted().map(name => "\nmachine {name} mounts=1")
    expect send("a", "MACHINES") == "OK machines=1001 listed=1000{lines[..1_000].join("")}"
    expect send("a", "MACHINES n0") == "OK machines=1001 listed=1000{lines[1..].join("")}"
    expect send("a", "MACHINES n998x") == "OK machines=1001 listed=1\nmachine n999 mounts=1"
    expect send("a", "MACHINES n999") == "OK machines=1001 listed=0"
  })
}

fn stamp_of(connection: Str, machine: Str) -> Int {
  reply = send(connection, "MOUNTS {machine}")
  reply.words().get(2)?.strip_prefix("stamp=")?.to_int() else panic("there's no stamp in {reply}")
}

test "a stamp changes just when one of the machine's mounts is recorded" {
  with_server(() => {
    _ = send("a", "CREATE red\nCREATE green\nJOIN red n1:/a\nSLAVE red n1:/b\nSLAVE green n1:/c")
    before = stamp_of("a", "n1")
    (line, changes) = each(
      ("JOIN red n1:/a", true),
      ("JOIN red n1:/b", true),
      ("SLAVE red n1:/b", true),
      ("SLAVE red n1:/d", true),
      ("RENAME n1:/a n1:/d", true),
      ("JOIN green n1:/a", false),
      ("SLAVE green n1:/b", false),
      ("JOIN blue n1:/d", false),
      ("JOIN red n10:/a", false),
      ("SLAVE red n1", false),
      ("LEAVE red n1:/a", false),
      ("UNSLAVE n1:/b", false),
      ("FREE green", false),
      ("RENAME n1:/a n2:/a", false),
      ("RENAME n1:/a n1:/a", false),
      ("RENAME n1:/d n1:/e", false),
    )
    _ = send("a", line)
    expect (stamp_of("a", "n1") != before) == changes
  })
}

test "a restart keeps a stamp, and a machine that comes back gets none of its earlier ones" {
  with_server(() => {
    stop = each(Stop.shutdown, Stop.crash, Stop.power_failure)
    _ = send("a", "CREATE red")
    var earlier = Set<Int>()
    for round in 0..3 {
      for _ in 0..2 {
        expect send("before-{round}", "JOIN red n1:/a") == "OK 1"
        expect earlier.add(stamp_of("before-{round}", "n1"))
      }

      stamp = stamp_of("before-{round}", "n1")
      restart(stop)
      expect stamp_of("after-{round}", "n1") == stamp
      expect send("after-{round}", "LEAVE red n1:/a\nMOUNTS n1") == "OK 0\nERR no_machine"
      restart(stop)
    }
  })
}

// Gives n1 a mount of each kind, which `n1_mounts` lists.
fn set_up_machines() {
  expect send("a", "CREATE web\nCREATE logs\nCREATE tmp\nCREATE old\nCREATE idle")
    == "OK 1\nOK 2\nOK 3\nOK 4\nOK 5"
  for line in [
    "JOIN web n1:/a", "JOIN web n10:/a", "JOIN web n1", "JOIN logs n1:/b", "SLAVE logs n2:/b",
    "JOIN tmp n1:/c", "SLAVE tmp n1:/c", "SLAVE old n1:/d", "FREE old", "SLAVE idle n1:/e",
  ] {
    expect send("a", line).starts_with("OK")
  }
}

const n1_mounts: List<Text> = [
  "\nmount n1:/a shared=1 master=0",
  "\nmount n1:/b shared=2 master=0",
  "\nmount n1:/c shared=3 master=3",
  "\nmount n1:/d shared=0 master=4",
  "\nmount n1:/e shared=0 master=5",
]

test "an operator lists a machine and drops it, and a late DROP does nothing" {
  with_server(() => {
    stop = each(Stop.shutdown, Stop.crash, Stop.power_failure)
    set_up_machines()
    expect send("a", "MACHINES")
      == "OK machines=3 listed=3\nmachine n1 mounts=5\nmachine n10 mounts=1\nmachine n2 mounts=1"
    expect send("a", "MACHINES n10") == "OK machines=3 listed=1\nmachine n2 mounts=1"

    first = stamp_of("a", "n1")
    expect send("a", "MOUNTS n1") == "OK mounts=5 stamp={first} listed=5{n1_mounts.join("")}"
    expect send("a", "MOUNTS n1 n1:/cc")
      == "OK mounts=5 stamp={first} listed=2{n1_mounts[3..].join("")}"
    expect send("a", "MOUNTS n3") == "ERR no_machine"
    expect send("other", "MOUNTS n1:/a") == "ERR syntax"

    expect send("a", "JOIN logs n1:/a\nJOIN web n10:/a") == "ERR other_group 1\nOK 1"
    expect stamp_of("a", "n1") == first
    expect send("a", "JOIN web n1:/a\nDROP n1 {first}") == "OK 1\nERR stale"
    second = stamp_of("a", "n1")
    expect second != first
    expect send("a", "MOUNTS n1") == "OK mounts=5 stamp={second} listed=5{n1_mounts.join("")}"

    restart(stop)
    expect send("b", "DROP n1 {second}") == "OK mounts=5 freed=2 released=2"
    expect send("b", "WHO 1") == "OK live group=web members=2 slaves=0"
    expect send("b", "WHO 2") == "OK held group=logs members=0 slaves=1\nslave n2:/b"
    expect send("b", "WHO 5") == "OK live group=idle members=0 slaves=0"
    expect send("b", "TRACE n1") == "OK shared=1 master=0"
    expect send("b", "CREATE x\nCREATE y\nCREATE z") == "OK 3\nOK 4\nOK 6"
    expect send("b", "DROP n1 {second}") == "ERR no_machine"

    restart(stop)
    expect send("c", "JOIN web n1:/a") == "OK 1"
    expect send("c", "DROP n1 {first}\nDROP n1 {second}") == "ERR stale\nERR stale"
    expect send("c", "TRACE n1:/a") == "OK shared=1 master=0"
  })
}

test "a number that one DROP leaves held is released by another, after a crash" {
  with_server(() => {
    expect send("a", "CREATE web\nJOIN web n1:/a\nSLAVE web n2:/a") == "OK 1\nOK 1\nOK 1"
    (first, second) = (stamp_of("a", "n1"), stamp_of("a", "n2"))
    expect send("a", "DROP n1 {first}\nCREATE web") == "OK mounts=1 freed=1 released=0\nOK 2"

    restart(:crash)
    expect send("b", "DROP n2 {second}") == "OK mounts=1 freed=0 released=1"
    expect send("b", "WHO 2\nCREATE logs") == "OK live group=web members=0 slaves=0\nOK 1"
  })
}

test "mounts are listed 1,000 at a time, and a LEAVE doesn't make their stamp stale" {
  with_server(() => {
    mounts = List.filled_by(2_500, i => "n4:/{(i + 1).zero_pad(4)}")
    _ = send("a", "CREATE x\n{mounts.map(mount => "JOIN x {mount}").join("\n")}")
    stamp = stamp_of("a", "n4")
    lines = mounts.map(mount => "\nmount {mount} shared=1 master=0")
    head = "OK mounts=2500 stamp={stamp}"
    expect send("a", "MOUNTS n4") == "{head} listed=1000{lines[..1_000].join("")}"
    expect send("a", "MOUNTS n4 n4:/1000") == "{head} listed=1000{lines[1_000..2_000].join("")}"
    expect send("a", "MOUNTS n4 n4:/2000") == "{head} listed=500{lines[2_000..].join("")}"
    expect send("a", "MOUNTS n4 n4:/2500") == "{head} listed=0"

    expect send("a", "LEAVE x n4:/0001") == "OK 2499"
    expect send("a", "DROP n4 {stamp}\nWHO 1") == "OK mounts=2499 freed=1 released=1\nOK free"
  })
}

test "a DROP that races a rebooted agent never removes what that agent was told it had recorded" {
  with_server(() => {
    _ = send("a", "CREATE red\nJOIN red n1:/a\nJOIN red n1:/b\nJOIN red n2:/a")
    lines = ["DROP n1 {stamp_of("a", "n1")}", "JOIN red n1:/a", "WHO 1"]
    replies = simulate(only: [], () => tasks.map(lines, line => send(line, line)))
    expect replies[1] == "OK 1" and send("a", "TRACE n1:/a") == "OK shared=1 master=0"

    counts = if replies[0] == "ERR stale" { [3, 3, 3] } else { [3, 1, 2] }
    expect replies[0] == "ERR stale" or replies[0] == "OK mounts=2 freed=0 released=0"
    expect counts.any(count => replies[2] == "OK live group=red members={count} slaves=0")
    expect send("a", "WHO 1") == "OK live group=red members={counts[2]} slaves=0"
  })
}

// ## Renaming

test "a renamed mount keeps its group and its master, and its old name can be used again" {
  with_server(() => {
    expect send("a", "CREATE web\nCREATE logs\nCREATE old") == "OK 1\nOK 2\nOK 3"
    for line in [
      "JOIN web n1:/a",
      "JOIN web n2:/a",
      "JOIN web srv",
      "JOIN logs n1:/stage",
      "SLAVE web n1:/stage",
      "SLAVE old n2:/d",
      "FREE old",
    ] {
      expect send("a", line).starts_with("OK")
    }

    expect send("a", "RENAME n1:/stage n1:/pod") == "OK shared=2 master=1"
    expect send("a", "TRACE n1:/stage") == "OK shared=0 master=0"
    expect send("a", "WHO 1") == "OK live group=web members=3 slaves=1\nslave n1:/pod group=logs"
    expect send("a", "FREE logs") == "ERR has_members 1\nmember n1:/pod"

    expect send("a", "RENAME n2:/d n2:/e") == "OK shared=0 master=3"
    expect send("a", "WHO 3") == "OK held group=old members=0 slaves=1\nslave n2:/e"
    expect send("a", "CREATE x") == "OK 4"

    expect send("a", "RENAME n1:/stage n1:/pod\nRENAME n9:/a n9:/a") == "ERR no_mount\nERR no_mount"
    expect send("a", "RENAME n1:/a n2:/e\nRENAME n1:/a n1:/a") == "ERR taken\nERR taken"
    expect send("a", "TRACE n1:/a") == "OK shared=1 master=0"
    expect send("other", "RENAME n1:/a") == "ERR syntax"

    expect send("a", "RENAME srv n3:/srv") == "OK shared=1 master=0"
    expect send("a", "MACHINES")
      == "OK machines=3 listed=3\nmachine n1 mounts=2\nmachine n2 mounts=2\nmachine n3 mounts=1"
    expect send("a", "RENAME n3:/srv n1:/srv") == "OK shared=1 master=0"
    expect send("a", "MACHINES")
      == "OK machines=2 listed=2\nmachine n1 mounts=3\nmachine n2 mounts=2"

    restart(each(Stop.shutdown, Stop.crash, Stop.power_failure))
    expect send("b", "TRACE n1:/srv\nTRACE srv") == "OK shared=1 master=0\nOK shared=0 master=0"
    expect send("b", "JOIN x n1:/stage") == "OK 4"
    expect send("b", "UNSLAVE n2:/d\nUNSLAVE n2:/e\nCREATE y") == "ERR not_slave\nOK 3 0\nOK 3"
  })
}

test "a repeated RENAME finds the mount that has the old name now" {
  with_server(() => {
    expect send("a", "CREATE a\nCREATE b\nJOIN a n1:/x") == "OK 1\nOK 2\nOK 1"
    expect send("a", "RENAME n1:/x n1:/y\nJOIN b n1:/x") == "OK shared=1 master=0\nOK 2"
    expect send("a", "RENAME n1:/x n1:/y") == "ERR taken"
    expect send("a", "LEAVE a n1:/y\nRENAME n1:/x n1:/y") == "OK 0\nOK shared=2 master=0"
  })
}

test "a RENAME between two pages can leave a mount on neither, and then their stamps differ" {
  with_server(() => {
    mounts = List.filled_by(1_500, i => "n1:/{(i + 1).zero_pad(4)}")
    _ = send("a", "CREATE x\n{mounts.map(mount => "JOIN x {mount}").join("\n")}")
    lines = mounts.map(mount => "\nmount {mount} shared=1 master=0")
    first = stamp_of("a", "n1")
    expect send("a", "MOUNTS n1")
      == "OK mounts=1500 stamp={first} listed=1000{lines[..1_000].join("")}"

    expect send("a", "RENAME n1:/1500 n1:/0000") == "OK shared=1 master=0"
    second = stamp_of("a", "n1")
    expect second != first
    expect send("a", "MOUNTS n1 n1:/1000")
      == "OK mounts=1500 stamp={second} listed=499{lines[1_000..1_499].join("")}"
  })
}

test "a late DROP doesn't remove a mount that has been renamed onto its machine" {
  with_server(() => {
    _ = send("a", "CREATE red\nJOIN red n1:/a\nJOIN red n2:/a\nJOIN red plain")
    stamp = stamp_of("a", "n1")
    expect send("a", "RENAME {each("n1:/a", "n2:/a", "plain")} n1:/new") == "OK shared=1 master=0"
    restart(each(Stop.shutdown, Stop.crash))
    expect send("b", "DROP n1 {stamp}\nTRACE n1:/new") == "ERR stale\nOK shared=1 master=0"
  })
}

test "a DROP still clears a machine that a mount has been renamed off, and spares that mount" {
  with_server(() => {
    _ = send("a", "CREATE red\nJOIN red n1:/a\nJOIN red n1:/b")
    stamp = stamp_of("a", "n1")
    new_name = each("n10:/b", "n1", ":n1:/b")
    expect send("a", "RENAME n1:/b {new_name}") == "OK shared=1 master=0"
    expect send("a", "DROP n1 {stamp}") == "OK mounts=1 freed=0 released=0"
    expect send("a", "TRACE {new_name}") == "OK shared=1 master=0"
  })
}

test "when two RENAMEs race for one mount or one name, only one of them succeeds" {
  with_server(() => {
    _ = send("a", "CREATE red\nJOIN red a\nJOIN red b")
    (rival, refusal) = each(("RENAME a d", "ERR no_mount"), ("RENAME b c", "ERR taken"))
    replies = simulate(only: [], () => tasks.map(["RENAME a c", rival], line => send(line, line)))
    expect replies.sorted() == [refusal, "OK shared=1 master=0"]
    expect send("a", "WHO 1") == "OK live group=red members=2 slaves=0"
  })
}

test "a DROP that races a RENAME onto its machine never removes the renamed mount" {
  with_server(() => {
    _ = send("a", "CREATE red\nJOIN red n1:/a\nJOIN red plain")
    lines = ["DROP n1 {stamp_of("a", "n1")}", "RENAME plain n1:/b"]
    replies = simulate(only: [], () => tasks.map(lines, line => send(line, line)))
    expect replies[0] == "ERR stale" or replies[0] == "OK mounts=1 freed=0 released=0"
    expect replies[1] == "OK shared=1 master=0" and send("a", "TRACE n1:/b") == replies[1]
  })
}

// ## Starting

test "with no arguments, the program asks for --listen" {
  scenarios.run(main, autostart: false, () => {
    refused = run_command("")
    expect refused.exit_code == 2 and refused.stderr.contains("--listen")
  })
}

const data_files: List<Text> = ["state_machine.0", "state_machine.1"]

fn read_data_file(name: Str) -> List<u8> {
  read_file_bytes("data/{name}") else panic("the data has {name}")
}

test "data that has been overwritten stops the server, and is left as it was" {
  with_server(() => {
    expect send("a", "CREATE web") == "OK 1"
    send_sigterm()
    damaged = data_files.map(name => List.filled(read_data_file(name).size, u8('x')))
    for i, name in data_files { write_file("data/{name}", damaged[i]) }

    refused = run_command("--listen 127.0.0.1:8090")
    expect refused.exit_code == 4 and refused.stdout == ""
    expect data_files.map(name => read_data_file(name)) == damaged
  })
}

test "with DATA_THERE=1, a missing data folder doesn't restart the numbers from 1" {
  with_server(() => {
    expect send("a", "CREATE red") == "OK 1"
    send_sigterm()

    refused = run_command("DATA_THERE=1 --listen 127.0.0.1:8090 --data elsewhere")
    expect refused.exit_code == 2 and refused.stdout == ""
    expect refused.stderr.contains("DATA_THERE")

    start(["DATA_THERE=1"])
    expect send("b", "CREATE green") == "OK 2"
  })
}

test "a copy of the data that's made after a clean stop issues no number again" {
  with_server(() => {
    for line in ["CREATE web", "SLAVE web n1:/a", "FREE web", "CREATE logs"] {
      expect send("a", line).starts_with("OK")
    }

    send_sigterm()
    for name in data_files { write_file("copy/{name}", read_data_file(name)) }
    start(["DATA_THERE=1", "--listen", "127.0.0.1:8090", "--data", "copy"])
    expect send("b", "CREATE new") == "OK 3"
  })
}

// The last build that had no stamps saved these, after the requests in `set_up_machines`.
const old_spare: [u8] = embed "old_data/state_machine.0"
const old_snapshot: [u8] = embed "old_data/state_machine.1"

test "data from before there were stamps opens, with its mounts on their machines" {
  files: [(Str, [u8])] = [
    ("data/state_machine.0", old_spare),
    ("data/state_machine.1", old_snapshot),
  ]
  scenarios.run(main, settings: ["--listen", "127.0.0.1:8090"], files: files, () => {
    expect send("a", "MACHINES")
      == "OK machines=3 listed=3\nmachine n1 mounts=5\nmachine n10 mounts=1\nmachine n2 mounts=1"
    stamp = stamp_of("a", "n1")
    expect send("a", "MOUNTS n1") == "OK mounts=5 stamp={stamp} listed=5{n1_mounts.join("")}"

    restart(each(Stop.shutdown, Stop.crash, Stop.power_failure))
    expect send("b", "DROP n1 {stamp}") == "OK mounts=5 freed=2 released=2"
    expect send("b", "JOIN web n1:/a\nDROP n1 {stamp}") == "OK 1\nERR stale"
  })
}

// The last build that had no RENAME saved these, after CREATE web, CREATE old, JOIN web srv,
// JOIN web n1:/a twice, SLAVE old n2:/d and FREE old.
const spare_before_rename: [u8] = embed "old_data/before_rename/state_machine.0"
const snapshot_before_rename: [u8] = embed "old_data/before_rename/state_machine.1"

test "data from before RENAME opens with its stamps, and its mounts can be renamed" {
  files: [(Str, [u8])] = [
    ("data/state_machine.0", spare_before_rename),
    ("data/state_machine.1", snapshot_before_rename),
  ]
  scenarios.run(main, settings: ["--listen", "127.0.0.1:8090"], files: files, () => {
    expect stamp_of("a", "n1") == 2 and stamp_of("a", "n2") == 3
    expect send("a", "RENAME srv n1:/srv") == "OK shared=1 master=0"
    expect send("a", "RENAME n2:/d n2:/e") == "OK shared=0 master=2"

    restart(each(Stop.shutdown, Stop.crash))
    expect send("b", "WHO 2") == "OK held group=old members=0 slaves=1\nslave n2:/e"
    expect send("b", "DROP n1 2") == "ERR stale"
  })
}

test "a second server can't issue numbers from the same data" {
  with_server(() => {
    expect send("a", "CREATE red") == "OK 1"
    refused = run_command("--listen 127.0.0.1:7400")
    expect refused.exit_code == 3 and refused.stdout == ""
    expect send("a", "CREATE green") == "OK 2"
  })
}

// ## Against the model

fn all_findings(connection: Str) -> Text { send(connection, model.all_queries().join("\n")) }

type Lifetimes = List<(List<Step>, Stop)> where it.size <= 4

test "the server agrees with the model across restarts" (lifetimes: Lifetimes) {
  with_server(() => {
    var expected = Model.new()
    for index, (steps, stop) in lifetimes {
      if not steps.is_empty() {
        replies = send("agent-{index}", steps.map(step => step.line()).join("\n"))
        expect replies == steps.map(step => expected.apply(step.line())).join("\n")
      }

      restart(stop)
      expect all_findings("operator-{index}") == expected.all_findings().join("\n")
    }
  })
}

// This runs many times, each with a different fault inside `simulate`: a crash, a power failure, a
// full disk or a failed sync, at each write and sync in turn.
fn check_whole_or_nothing(setup: [Step], step: Step) {
  var before = Model.new()
  for earlier in setup {
    expect send("agent", earlier.line()) == before.apply(earlier.line())
  }

  var after = copy before
  confirmation = after.apply(step.line())
  expect confirmation.starts_with("OK")
  reply = simulate(() => {
    reply = send("agent", step.line())
    send_sigterm()  // This takes a snapshot, so that the faults hit that too.
    start([])
    reply
  })

  findings = all_findings("operator")
  was_saved = findings == after.all_findings().join("\n")
  was_dropped = findings == before.all_findings().join("\n")
  expect match reply {
    "ERR unavailable" => was_dropped
    "ERR in_doubt" | "" => was_saved or was_dropped
    else => reply == confirmation and was_saved
  }
}

test "whatever fails, a command happens whole or not at all, and as its reply says" {
  with_server(
    () => check_whole_or_nothing(
      [:create(:red), :create(:green), :slave(:red, :m1), :slave(:green, :m2), :free(:red)],
      each(Step.create(:blue), Step.unslave(:m1), Step.free(:green)),
    )
  )
}

test "whatever fails, a DROP or a new stamp happens whole or not at all" {
  with_server(
    () => check_whole_or_nothing(
      [:create(:red), :create(:green), :join(:red, :m1), :join(:green, :m2), :slave(:green, :m3)],
      each(Step.drop(:n1, 2), Step.join(:red, :m1)),
    )
  )
}

test "whatever fails, a RENAME happens whole or not at all" {
  with_server(
    () => check_whole_or_nothing(
      [:create(:red), :create(:green), :join(:green, :m1), :slave(:red, :m1), :free(:red)],
      :rename(:m1, :m3),
    )
  )
}
