import random
import sim
import ./model { Model, Step }
import ./protocol

fn reply_to(edit state: State, line: Str) -> Text {
  reply: Reply = match protocol.parse(line) else panic("the test's lines are requests") {
    :execute(command) => Reply.answered(execute(edit state.keeper, command)) catch refusal {
      :refused(refusal)
    }
    :look_up(query) => :looked_up(queries.look_up(state.keeper, query))
  }

  protocol.format(reply).trim_end()
}

fn through_snapshot(state: State) -> State {
  var restored = State {}
  state.each_row(row => restored.restore(row))
  restored
}

test "every reply agrees with the model, with snapshots at any point" (steps: List<(Step, Bool)>) {
  var state = State {}, expected = Model.new()
  for (step, takes_snapshot) in steps {
    expect reply_to(edit state, step.line()) == expected.apply(step.line())
    if takes_snapshot { state = through_snapshot(state) }
    expect model.all_queries().map(line => reply_to(edit state, line)) == expected.all_findings()
    for machine in model.Machine.all { try_drop(state, expected, machine.name) }
  }
}

// A generated DROP seldom has the right stamp, so this tries one that does, on copies.
fn try_drop(take state: State, take expected: Model, machine: Str) {
  line = "DROP {machine} {expected.stamp_of(machine) else return}"
  expect reply_to(edit state, line) == expected.apply(line)
  expect model.all_queries().map(query => reply_to(edit state, query)) == expected.all_findings()
}

// The event loop measures a listing before its batch runs, and leaves room for what that may add.
test "a listing only grows by one name, at a request that's said to lengthen listings" (
  steps: List<Step>,
) {
  var state = State {}
  _ = reply_to(edit state, "CREATE red")
  _ = reply_to(edit state, "JOIN red n1")
  for step in steps {
    before = listing_sizes(edit state)
    _ = reply_to(edit state, step.line())
    growth = if protocol.parse(step.line()) is some(request) and may_lengthen_listings(request) {
      1
    } else {
      0
    }

    for i, size in listing_sizes(edit state) { expect size <= before[i] + growth }
  }
}

fn listing_sizes(edit state: State) -> List<Size> {
  model.all_queries().map(line => reply_to(edit state, line).count("\n"))
}

// ## Long runs

// These begin the names of mounts. The last two are on no machine, and the first two sort one way
// as machines and the other way in their mounts' names.
const prefixes: List<Text> = ["n1:", "n10:", "n1:n2:", "n2:", "n3:", ":n1:", "n1"]

// Many of these names begin with others, which tries the order of listings too.
fn random_mount(edit rng: random.Rng, index: Int) -> Text {
  "{prefixes[index % prefixes.size]}m{index}{if rng.below(4) == 0 { "!" } else { "" }}"
}

fn random_line(edit rng: random.Rng) -> Text {
  group = "g{rng.below(25)}"
  index = rng.below(40)
  home = "g{index % 10}"  // A mount keeps to one group, so that a LEAVE often finds it there.
  mount = random_mount(edit rng, index)
  match rng.below(10) {
    0 | 1 => "CREATE {group}"
    2 | 3 => "FREE {group}"
    4 => "JOIN {home} {mount}"
    5 | 6 => "LEAVE {home} {mount}"
    7 | 8 => "SLAVE {group} {mount}"
    else => "UNSLAVE {mount}"
  }
}

fn random_rename(edit rng: random.Rng) -> Text {
  (from, to) = (rng.below(40), rng.below(40))
  "RENAME {random_mount(edit rng, from)} {random_mount(edit rng, to)}"
}

fn random_machine(edit rng: random.Rng) -> Text { "n{[0, 1, 2, 3, 10][rng.below(5)]}" }

fn random_listing(edit rng: random.Rng) -> Text {
  machine = random_machine(edit rng)
  match rng.below(4) {
    0 => "MACHINES"
    1 => "MACHINES {machine}"
    2 => "MOUNTS {machine}"
    else => "MOUNTS {machine} {random_machine(edit rng)}:m{rng.below(40)}"
  }
}

// A state and the model, which are given the same lines.
type LongRun { rng: random.Rng, state: State = State {}, expected: Model = Model.new() }

// A test that calls this runs once for each seed.
fn LongRun.new() -> LongRun { LongRun { rng: random.new(each(1..=4)) } }

// Returns the reply, which has to be the model's.
fn LongRun.check(edit self, line: Str) -> Text {
  reply = reply_to(edit @state, line)
  expect reply == @expected.apply(line)
  reply
}

fn LongRun.check_command_and_listing(edit self) {
  for line in [random_line(edit @rng), random_listing(edit @rng)] { _ = @check(line) }
}

// The 25 groups and 80 mounts can't use more numbers than these.
fn LongRun.check_every_number(edit self) -> List<Text> {
  List.filled_by(110, i => @check("WHO {i + 1}"))
}

fn LongRun.restart(edit self) { @state = through_snapshot(@state) }

test "long runs with many groups and mounts agree with the model, across snapshots" {
  var trial = LongRun.new(), held_numbers = 0
  for _ in 0..10 {
    for _ in 0..150 { trial.check_command_and_listing() }
    trial.restart()
    held_numbers += trial.check_every_number().count(reply => reply.starts_with("OK held"))
  }

  expect held_numbers > 50  // The run isn't so busy, or so quiet, that few numbers are held.
}

test "long runs in which machines are dropped agree with the model, across snapshots" {
  var trial = LongRun.new(), outcomes = Set<Text>()
  for _ in 0..30 {
    for _ in 0..50 { _ = trial.check(random_line(edit trial.rng)) }
    trial.restart()
    machine = random_machine(edit trial.rng)
    stamp = trial.expected.stamp_of(machine) else 1
    for line in ["DROP {machine} {stamp + 1}", "DROP {machine} {stamp}", "MACHINES"] {
      if trial.check(line).cut_text(" freed=").1 is some(counts) { outcomes.add(counts) }
    }

    _ = trial.check_every_number()
  }

  expect outcomes.size >= 4  // The DROPs free and release different amounts.
}

test "long runs in which mounts are renamed agree with the model, across snapshots" {
  var trial = LongRun.new(), outcomes = Map<Text, Int>()
  for _ in 0..10 {
    for _ in 0..100 {
      reply = trial.check(random_rename(edit trial.rng))
      outcomes.increment(if reply.starts_with("OK") { "OK" } else { reply })
      trial.check_command_and_listing()
    }

    _ = trial.check_every_number()
    trial.restart()
  }

  expect outcomes.size == 3 and outcomes.all((_, count) => count > 50)  // Each reply is common.
}

// ## Snapshots

test "a snapshot keeps held numbers apart from a live group of the same name" {
  var state = State {}
  for line in [
    "CREATE x", "CREATE g", "SLAVE g s1", "FREE g", "CREATE g", "SLAVE g s2", "FREE g", "FREE x",
    "CREATE g",
  ] {
    _ = reply_to(edit state, line)
  }

  state = through_snapshot(state)
  expect reply_to(edit state, "WHO 1") == "OK live group=g members=0 slaves=0"
  expect reply_to(edit state, "WHO 2") == "OK held group=g members=0 slaves=1\nslave s1"
  expect reply_to(edit state, "WHO 3") == "OK held group=g members=0 slaves=1\nslave s2"
  expect reply_to(edit state, "CREATE y") == "OK 4"
}

test "a snapshot from before there were stamps gives its machines stamps that last" {
  rows: List<SnapshotRow> = [
    :group("old", 2),
    :slave("old", "n2:/a"),
    :freed("old"),
    :group("web", 1),
    :member("web", "n1:/a"),
    :member("web", "plain"),
    :slave("web", "n1:/a"),
  ]
  var state = State {}, after_crash = State {}
  for row in rows {
    state.restore(row)
    after_crash.restore(row)
  }

  expect reply_to(edit state, "MACHINES")
    == "OK machines=2 listed=2\nmachine n1 mounts=1\nmachine n2 mounts=1"

  var after_shutdown = through_snapshot(state)
  for line in ["MOUNTS n1", "MOUNTS n2"] {
    expect reply_to(edit after_crash, line) == reply_to(edit state, line)
    expect reply_to(edit after_shutdown, line) == reply_to(edit state, line)
  }
}

// ## Memory

// A way to use memory, with the lines that add its i'th part and those that take that away again.
type Load =
  | groups
  | members
  | slaves
  | groups_with_mounts
  | held_numbers
  | machines
  | dropped
  | renamed

fn Load.additions(self, i: Int) -> List<Text> {
  match self {
    :groups => ["CREATE g{i}"]
    :members => ["JOIN hub m{i}"]
    :slaves => ["SLAVE hub m{i}"]
    :groups_with_mounts => ["CREATE g{i}", "JOIN g{i} m{i}", "SLAVE g{i} m{i}"]
    :held_numbers => ["CREATE g{i}", "SLAVE g{i} m{i}", "FREE g{i}"]
    :machines => ["JOIN hub n{i}:/a", "SLAVE hub big:/{i}"]
    :dropped => ["CREATE g{i}", "JOIN g{i} n{i}:/a", "SLAVE g{i} n{i}:/b"]
    :renamed => ["JOIN hub n{i}:/a", "SLAVE hub n{i}:/a", "RENAME n{i}:/a big:/{i}"]
  }
}

fn Load.removals(self, i: Int) -> List<Text> {
  match self {
    :groups => ["FREE g{i}"]
    :members => ["LEAVE hub m{i}"]
    :slaves | :held_numbers => ["UNSLAVE m{i}"]
    :groups_with_mounts => ["LEAVE g{i} m{i}", "UNSLAVE m{i}", "FREE g{i}"]
    :machines => ["LEAVE hub n{i}:/a", "UNSLAVE big:/{i}"]
    :dropped => ["DROP n{i} {2 * (i + 1)}"]  // Each part takes two stamps.
    :renamed => ["RENAME big:/{i} m{i}", "LEAVE hub m{i}", "UNSLAVE m{i}"]
  }
}

// A copy of a Map or a Set gets a table of the same size, so this counts their spare room too.
fn memory_of(state: State) -> Int {
  var copies = List<State>()
  copies.reserve(1)
  sim.bytes_allocated(() => copies.push(copy state))
}

type PartCount = Int where 0 <= it <= 1_000
type PartCounts = List<PartCount> where it.size <= 5

test "however a state has grown and shrunk, it takes about as much memory as after a restart" (
  load: Load,
  targets: PartCounts,
  removes_oldest: Bool,
) {
  var state = State {}, parts = Deque<Int>(), next_part = 0
  _ = reply_to(edit state, "CREATE hub")
  for target in targets + [1] {
    var lines = List<Text>()
    while parts.size < target {
      lines.append(load.additions(next_part))
      parts.push_back(next_part)
      next_part += 1
    }

    while parts.size > target {
      part = if removes_oldest { parts.pop_front() } else { parts.pop_back() }
      lines.append(load.removals(part else panic("there's a part left")))
    }

    for line in lines { expect reply_to(edit state, line).starts_with("OK") }
    expect memory_of(state) <= 2 * memory_of(through_snapshot(state)) + 1_000
  }
}
