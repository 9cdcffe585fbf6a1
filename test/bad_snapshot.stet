// Starts the built server on snapshots whose rows contradict each other. It stops by a panic, which
// a simulation can't play.
import bytes { Bytes }
import exec
import net
import server/state_machine
import ./driver { server_command, start_server, stop_server }

const any_port: net.Port = 0

// This has the layout of SnapshotRow in src/snapshot.stet.
type ForgedRow =
  | group(group: Text, number: Int)
  | member(group: Text, mount: Text)
  | slave(group: Text, mount: Text)
  | freed(group: Text)
  | stamp(machine: Text, stamp: Int)
  | last_stamp(Int)

ForgedRow is Bytes

// A state that's saved as any rows at all, and takes no commands.
type Forgery { rows: List<ForgedRow> }
type Nothing = nothing

Nothing is Bytes

Forgery is state_machine.InRows {
  Row = ForgedRow

  fn each_row(self, save: fn(take ForgedRow)) {
    for row in @rows { save(row) }
  }

  fn restore(edit self, row: ForgedRow) { @rows.push(row) }
}

shared port Forger = state_machine.Machine<Forgery, Nothing, Nothing, Nothing, Nothing, Nothing>

fn save_snapshot(folder: Path, rows: [ForgedRow]) {
  with Forger = state_machine.new() {
    state_machine.run(
      Forger,
      folder,
      () => Forgery { rows },
      execute: (_, _) => :nothing,
      look_up: (_, _) => :nothing,
      serve: () => {},
    )
  }
}

const sound_rows: List<ForgedRow> = [
  :group("gone", 3),
  :slave("gone", "s"),
  :freed("gone"),
  :group("red", 1),
  :member("red", "m"),
  :group("green", 4),
  :slave("green", "n1:/a"),
  :stamp("n1", 7),
  :last_stamp(9),
]

const contradictions: List<ForgedRow> = [
  :group("red", 2),       // a name that's live
  :group("blue", 1),      // a number that's live
  :group("blue", 3),      // a number that's held
  :member("gone", "x"),   // a member of a freed group
  :member("green", "m"),  // a member of two groups
  :slave("blue", "x"),    // a slave of no group
  :slave("red", "s"),     // a slave of two masters
  :freed("red"),          // a freed group that has members
  :freed("gone"),         // a group that's freed twice
  :stamp("n2", 8),        // a stamp for a machine with no mounts
  :last_stamp(6),         // a stamp that would be issued again
]

// This shows that it's the added row that stops the server, and not the way that it's forged.
fn check_sound_snapshot() {
  save_snapshot("sound", sound_rows)
  stop_server(start_server(any_port, folder: "sound"))
}

fn check_contradiction(folder: Path, row: ForgedRow) {
  save_snapshot(folder, sound_rows + [row])
  result = exec.run(server_command(any_port, folder), timeout: 30s) catch e { e.result }
  if not result.unchecked_output.is_empty() { panic("the server listened in spite of {row}") }
  if result.status is not :exited(101)
      or not result.error.contains("rows don't contradict each other") {
    panic("the server didn't say why it stopped at {row}")
  }
}

fn main() {
  check_sound_snapshot()
  for index, row in contradictions { check_contradiction("bad-{index}", row) }
}
