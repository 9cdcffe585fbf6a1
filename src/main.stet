// number-keeper --listen HOST:PORT [--data DIR]
//
// Issues the shared and master numbers of mount peer groups. README.md describes the protocol.
import cli
import net
import serving
import sockets
import system
import tasks
import server/config
import server/state_machine
import ./engine { Engine }
import ./event_loop

data Options is cli.Cli {
  listen: net.Address,  // where agents and operators connect
  data: cli.File?,      // the folder that holds the state (data by default)
}

// The exit code is 2 for a bad setting, 3 if the data is in use, 4 if it's damaged, and 1 for any
// other failure. A panic, as at a snapshot whose rows contradict each other, gives 101.
fn main() {
  system.private_file_modes()  // so that this machine's other users can't read what it saves
  options = cli.read<Options>("number-keeper")
  folder: Path = options.data?.path() else "data"

  // Agents that connect while the state is loading wait, and aren't refused.
  config.reserve_port(options.listen.host, options.listen.port)
  with Engine = state_machine.new() { engine.run(folder, () => serve(options.listen)) }
}

// Returns after SIGTERM or SIGINT.
fn serve(address: net.Address) {
  _serving = serving.begin()
  listener = net.listen(address.host, address.port)
  endpoint = Sockets.local_address(listener)?.endpoint()  // It has the real port, if 0 was given.
  port = endpoint?.port else Int(address.port)
  Console.line("listening on {address.line_with_port(port)}")
  tasks.cancel_when(
    () => event_loop.serve(
      listener,
      request => engine.listing_size(request),
      requests => engine.submit(requests),
    ),
    () => { _ = Signal.wait_for_term() },
  )
}
