// Groups, their members and slaves, and the numbers that they hold.
import tasks
import server/scenarios { kill, power_loss, send_sigterm, start }
import ./helpers { send, with_server }

with scenarios

test "groups are numbered from 1, and a name is only created once" {
  with_server(() => {
    expect send("a", "CREATE red\nCREATE green") == "OK 1\nOK 2"
    expect send("b", "CREATE red") == "ERR exists 1"
  })
}

test "numbering goes on after a shutdown, a kill and a power failure" {
  with_server(() => {
    expect send("a", "CREATE red") == "OK 1"
    send_sigterm()
    start([])
    expect send("b", "CREATE green") == "OK 2"
    kill()
    start([])
    expect send("c", "CREATE blue") == "OK 3"
    power_loss()
    start([])
    expect send("d", "CREATE red\nCREATE gray") == "ERR exists 1\nOK 4"
  })
}

test "freed numbers are reused smallest first, even after a restart" {
  with_server(() => {
    expect send("a", "CREATE a\nCREATE b\nCREATE c\nCREATE d") == "OK 1\nOK 2\nOK 3\nOK 4"
    expect send("a", "FREE c\nFREE a\nFREE a") == "OK 3 0\nOK 1 0\nERR no_group"
    send_sigterm()
    start([])
    expect send("b", "CREATE c\nCREATE e\nCREATE f") == "OK 1\nOK 3\nOK 5"
  })
}

test "a repeated FREE ends a new, empty group of the same name" {
  with_server(() => {
    expect send("a", "CREATE w\nFREE w\nCREATE w") == "OK 1\nOK 1 0\nOK 1"
    expect send("a", "FREE w\nJOIN w n1:/a") == "OK 1 0\nERR no_group"
  })
}

test "a group can't be freed until its last member has left, and the refusal lists the members" {
  with_server(() => {
    expect send("a", "CREATE red\nJOIN red n2:/m\nJOIN red n1:/m") == "OK 1\nOK 1\nOK 1"
    expect send("a", "FREE red") == "ERR has_members 2\nmember n1:/m\nmember n2:/m"
    send_sigterm()
    start([])
    expect send("b", "LEAVE red n1:/m") == "OK 1"
    expect send("b", "FREE red") == "ERR has_members 1\nmember n2:/m"
    expect send("b", "LEAVE red n2:/m\nFREE red") == "OK 0\nOK 1 0"
  })
}

test "a mount is a member of one group at most, and counts once however often it joins" {
  with_server(() => {
    expect send("a", "CREATE red\nCREATE green") == "OK 1\nOK 2"
    expect send("a", "JOIN red m\nJOIN red m") == "OK 1\nOK 1"
    expect send("a", "JOIN green m\nLEAVE green m") == "ERR other_group 1\nERR not_member"
    expect send("a", "JOIN blue m\nLEAVE blue m") == "ERR no_group\nERR no_group"
    expect send("a", "LEAVE red m\nLEAVE red m") == "OK 0\nERR not_member"
  })
}

test "a freed number is held until the last slave that names it is gone" {
  with_server(() => {
    expect send("a", "CREATE red\nSLAVE red s1\nSLAVE red s2") == "OK 1\nOK 1\nOK 1"
    expect send("a", "FREE red\nSLAVE red s3") == "OK 1 2\nERR no_group"
    expect send("a", "CREATE red") == "OK 2"
    send_sigterm()
    start([])
    expect send("b", "UNSLAVE s1\nCREATE green") == "OK 1 1\nOK 3"
    expect send("b", "UNSLAVE s2\nCREATE blue") == "OK 1 0\nOK 1"
  })
}

test "a live group keeps its number when its last slave goes" {
  with_server(() => {
    expect send("a", "CREATE red\nSLAVE red s\nUNSLAVE s") == "OK 1\nOK 1\nOK 1 0"
    expect send("a", "CREATE green") == "OK 2"
  })
}

test "a slave has one master, and counts once however often it's recorded" {
  with_server(() => {
    expect send("a", "CREATE red\nCREATE green") == "OK 1\nOK 2"
    expect send("a", "SLAVE red s\nSLAVE red s\nSLAVE green s") == "OK 1\nOK 1\nERR other_master 1"
    expect send("a", "UNSLAVE s\nUNSLAVE s") == "OK 1 0\nERR not_slave"
  })
}

test "an operator can ask what names a number, and why it's held" {
  with_server(() => {
    _ = send(
      "agent",
      "CREATE red\nCREATE green\nJOIN red m\nJOIN green s2\nSLAVE red s2\nSLAVE red s1",
    )
    slaves = "slaves=2\nslave s1\nslave s2 group=green"
    expect send("operator", "WHO 1") == "OK live group=red members=1 {slaves}"

    _ = send("agent", "LEAVE red m\nFREE red\nCREATE red")
    expect send("operator", "WHO 1") == "OK held group=red members=0 {slaves}"
    expect send("operator", "WHO 3") == "OK live group=red members=0 slaves=0"

    _ = send("agent", "UNSLAVE s1\nUNSLAVE s2")
    expect send("operator", "WHO 1\nWHO 9223372036854775807") == "OK free\nOK free"
  })
}

test "a mount can be traced to its group and its master" {
  with_server(() => {
    _ = send("agent", "CREATE red\nCREATE green\nJOIN green m\nSLAVE red m\nFREE red")
    expect send("operator", "TRACE m\nTRACE other") == "OK shared=2 master=1\nOK shared=0 master=0"
  })
}

test "a slave that races a free either holds the number or is refused" {
  with_server(() => {
    expect send("a", "CREATE red") == "OK 1"
    replies =
      simulate(only: [], () => tasks.map(["SLAVE red s", "FREE red"], line => send(line, line)))
    outcome = replies + [send("a", "CREATE green")]
    expect outcome == ["OK 1", "OK 1 1", "OK 2"] or outcome == ["ERR no_group", "OK 1 0", "OK 1"]
  })
}

test "when a join and a free race, only one of them succeeds" {
  with_server(() => {
    expect send("a", "CREATE red") == "OK 1"
    replies =
      simulate(only: [], () => tasks.map(["JOIN red m", "FREE red"], line => send(line, line)))
    expect replies == ["OK 1", "ERR has_members 1\nmember m"]
      or replies == ["ERR no_group", "OK 1 0"]
  })
}

test "agents that create groups at once get different numbers" {
  with_server(() => {
    replies = simulate(only: [], () => tasks.map_index(3, i => send("agent-{i}", "CREATE g{i}")))
    expect replies.sorted() == ["OK 1", "OK 2", "OK 3"]
  })
}
