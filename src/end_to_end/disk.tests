// A disk that is full, slow or failing, and crashes while a command is being saved.
import server/scenarios { send_sigterm, set_disk_fault, start, wait, write_bytes }
import ../model { Model, Step }
import ./helpers { all_findings, send, with_server }

with scenarios

test "a command that can't be saved is refused, and queries go on" {
  with_server(() => {
    expect send("a", "CREATE red\nSLAVE red s\nFREE red") == "OK 1\nOK 1\nOK 1 1"
    set_disk_fault(:full)
    expect send("a", "UNSLAVE s") == "ERR unavailable"
    expect send("a", "TRACE s") == "OK shared=0 master=1"

    set_disk_fault(:ok)
    wait(10s)
    expect send("a", "CREATE green") == "OK 2"
  })
}

test "a command isn't answered until the disk has it, however long that takes" {
  with_server(() => {
    expect send("a", "CREATE red") == "OK 1"
    set_disk_fault(:slow(40s))
    expect write_bytes("a", "CREATE green\n", 35s).bytes() == ""
    set_disk_fault(:ok)
    expect write_bytes("a", "", 2m).bytes() == "OK 2\n"
  })
}

test "an agent is told when a failing disk leaves its command in doubt" {
  with_server(() => {
    expect send("a", "CREATE red") == "OK 1"
    set_disk_fault(:error)
    expect write_bytes("a", "CREATE green\n", 1m).bytes() == "ERR in_doubt\n"
  })
}

// This runs many times, each with a different fault inside `simulate`: a crash, a power failure, a
// full disk or a failed sync, at each write and sync in turn.
fn check_whole_or_nothing(setup: [Step], step: Step) {
  var before = Model.new()
  for earlier in setup {
    expect send("agent", earlier.line()) == before.apply(earlier.line())
  }

  var after = copy before
  confirmation = after.apply(step.line())
  expect confirmation.starts_with("OK")
  reply = simulate(() => {
    reply = send("agent", step.line())
    send_sigterm()  // This takes a snapshot, so that the faults hit that too.
    start([])
    reply
  })

  findings = all_findings("operator")
  was_saved = findings == after.all_findings().join("\n")
  was_dropped = findings == before.all_findings().join("\n")
  expect match reply {
    "ERR unavailable" => was_dropped
    "ERR in_doubt" | "" => was_saved or was_dropped
    else => reply == confirmation and was_saved
  }
}

test "whatever fails, a command happens whole or not at all, and as its reply says" {
  with_server(
    () => check_whole_or_nothing(
      [:create(:red), :create(:green), :slave(:red, :m1), :slave(:green, :m2), :free(:red)],
      each(Step.create(:blue), Step.unslave(:m1), Step.free(:green)),
    )
  )
}

test "whatever fails, a DROP or a new stamp happens whole or not at all" {
  with_server(
    () => check_whole_or_nothing(
      [:create(:red), :create(:green), :join(:red, :m1), :join(:green, :m2), :slave(:green, :m3)],
      each(Step.drop(:n1, 2), Step.join(:red, :m1)),
    )
  )
}

test "whatever fails, a RENAME happens whole or not at all" {
  with_server(
    () => check_whole_or_nothing(
      [:create(:red), :create(:green), :join(:green, :m1), :slave(:red, :m1), :free(:red)],
      :rename(:m1, :m3),
    )
  )
}
