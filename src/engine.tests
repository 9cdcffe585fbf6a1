import ./model { Model, Step }
import ./protocol

fn reply_to(edit state: State, line: Str) -> Text {
  reply: Reply = match protocol.parse(line) else panic("the test's lines are requests") {
    :execute(command) => Reply.answered(execute(edit state.keeper, command)) catch refusal {
      :refused(refusal)
    }
    :look_up(query) => :looked_up(queries.look_up(state.keeper, query))
  }

  protocol.format(reply).trim_end()
}

fn through_snapshot(state: State) -> State {
  var restored = State {}
  state.each_row(row => restored.restore(row))
  restored
}

test "every reply agrees with the model, with snapshots at any point" (steps: List<(Step, Bool)>) {
  var state = State {}, expected = Model.new()
  for (step, takes_snapshot) in steps {
    expect reply_to(edit state, step.line()) == expected.apply(step)
    if takes_snapshot { state = through_snapshot(state) }
    expect model.all_queries().map(line => reply_to(edit state, line)) == expected.all_findings()
  }
}

test "a snapshot keeps held numbers apart from a live group of the same name" {
  var state = State {}
  for line in [
    "CREATE x", "CREATE g", "SLAVE g s1", "FREE g", "CREATE g", "SLAVE g s2", "FREE g", "FREE x",
    "CREATE g",
  ] {
    _ = reply_to(edit state, line)
  }

  state = through_snapshot(state)
  expect reply_to(edit state, "WHO 1") == "OK live group=g members=0 slaves=0"
  expect reply_to(edit state, "WHO 2") == "OK held group=g members=0 slaves=1\nslave s1"
  expect reply_to(edit state, "WHO 3") == "OK held group=g members=0 slaves=1\nslave s2"
  expect reply_to(edit state, "CREATE y") == "OK 4"
}
