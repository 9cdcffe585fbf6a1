// Agents act while the server is stopped and started. Their replies are compared with the model.
import concurrency_check { Timing }
import sim
import tasks
import server/scenarios { close, set_disk_fault, wait, write_bytes }
import ../model { Model, Step }
import ./helpers { Stop, all_findings, restart, send, with_server }

with scenarios

type Lifetimes = List<(List<Step>, Stop)> where it.size <= 4

test "the server agrees with the model across restarts" (lifetimes: Lifetimes) {
  with_server(() => {
    var expected = Model.new()
    for index, (steps, stop) in lifetimes {
      if not steps.is_empty() {
        replies = send("agent-{index}", steps.map(step => step.line()).join("\n"))
        expect replies == steps.map(step => expected.apply(step.line())).join("\n")
      }

      restart(stop)
      expect all_findings("operator-{index}") == expected.all_findings().join("\n")
    }
  })
}

// ## Several agents at once

type Exchange = concurrency_check.Call<Text, Text>
type Steps = List<Step> where it.size <= 4

// Returns none if there's no reply. The agent's next request is then on a new connection.
fn ask(agent: Str, line: Str) -> Text? {
  reply = write_bytes(agent, "{line}\n", 10s)
  text = reply.bytes().utf8_lossy().trim_end()
  if text.is_empty() or reply.is_closed() {
    close(agent)
    wait(5s)  // The server is back by then.
  }

  if text.is_empty() { none } else { text }
}

fn run_agent(agent: Str, lines: [Text]) -> List<Exchange> {
  lines.map(line => {
    concurrency_check.call_or_unknown(
      line,
      Timing { gaps: [0s, 20ms, 70ms] },
      each => ask(agent, each),
    )
  })
}

// Reads each machine's stamp, and drops the machine with it.
fn run_operator() -> List<Exchange> {
  var exchanges = List<Exchange>()
  for machine in model.Machine.all {
    exchanges.append(run_agent("clearer", ["MOUNTS {machine.name}"]))
    reply = exchanges.last()?.result else continue
    stamp = reply.words().get(2)?.strip_prefix("stamp=") else continue
    line = "DROP {machine.name} {stamp}"
    exchanges.append(run_agent("clearer", [line]))
  }

  exchanges
}

fn doubts(exchanges: [Exchange]) -> Int { exchanges.count(each => each.result is none) }

// Between them, these race a JOIN, a LEAVE, a SLAVE and an UNSLAVE against a FREE and a CREATE.
const openings: List<List<Text>> = [
  ["JOIN red n1:/a", "SLAVE green n1:/a", "LEAVE red n1:/a", "FREE red"],
  ["FREE red", "CREATE blue", "JOIN blue n1:/a", "UNSLAVE n10:/a"],
  ["LEAVE green n1:/b", "FREE green", "CREATE red", "JOIN red n1:/b"],
]

test "agents that act at once across a restart get replies that one order of requests explains" (
  first: Steps,
  second: Steps,
  third: Steps,
  has_operator: Bool,
  stop: Stop,
) {
  with_server(() => {
    setup =
      run_agent("setup", ["CREATE red", "CREATE green", "JOIN green n1:/b", "SLAVE red n10:/a"])
    set_disk_fault(:slow(30ms))  // The restart then often finds a command that's being saved.
    scripts = [first, second, third]
    (agents, operator, _) = tasks.all(
      () => tasks.map_index(3, i => {
        run_agent("agent-{i}", openings[i] + scripts[i].map(step => step.line()))
      }),
      () => if has_operator { run_operator() } else { List<Exchange>() },
      () => {
        wait(1ms * Sim.below(700))
        restart(stop)
      },
    )

    // Nothing that an agent was told may be lost.
    restart(:power_failure)
    findings = run_agent("operator", model.all_queries())

    // A request with no reply fits any order, so a server that said nothing would pass below.
    expect doubts(setup) == 0 and doubts(findings) == 0
    expect agents.all(agent => doubts(agent) <= 1) and doubts(operator) <= 1

    exchanges = concurrency_check.merge([setup, operator, findings] + agents)
    expect concurrency_check.find_violation(
      Model.new(),
      exchanges,
      (edit expected, exchange) => expected.apply(exchange.request) == exchange.result,
    ) is none
  })
}
