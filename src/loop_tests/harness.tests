// The tests in this folder run the real event loop on a simulated network, each around a stand-in
// for the engine.
import net
import tasks
import ../budget { Budget }
import ../engine { Reply, Request }
import ../event_loop

const server_port: net.Port = 7400

pub fn listen() -> net.Conn { net.listen("127.0.0.1", server_port) }

pub fn connect() -> net.Conn { net.connect("127.0.0.1", server_port) }

// Serves for as long as `work` runs. `measure` and `submit` stand in for the engine.
pub fn with_loop<E>(
  measure: fn(Request) -> Size?,
  submit: fn(take List<Request>) -> List<Reply>,
  budget: Budget = Budget {},
  work: fn() fails E,
) {
  listener = listen()
  tasks.cancel_when(work, () => event_loop.serve(listener, measure, submit, budget))
}
