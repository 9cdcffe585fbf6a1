// Data that earlier builds saved still opens.
import server/scenarios
import ./helpers { Stop, n1_mounts, restart, send, stamp_of, with_server }

with scenarios

// The last build that had no stamps saved these, after the requests in `set_up_machines`.
const spare_before_stamps: [u8] = embed "old_data/before_stamps/state_machine.0"
const snapshot_before_stamps: [u8] = embed "old_data/before_stamps/state_machine.1"

test "data from before there were stamps opens, with its mounts on their machines" {
  files: [(Str, [u8])] = [
    ("data/state_machine.0", spare_before_stamps),
    ("data/state_machine.1", snapshot_before_stamps),
  ]
  with_server(files, () => {
    expect send("a", "MACHINES")
      == "OK machines=3 listed=3\nmachine n1 mounts=5\nmachine n10 mounts=1\nmachine n2 mounts=1"
    stamp = stamp_of("a", "n1")
    expect send("a", "MOUNTS n1") == "OK mounts=5 stamp={stamp} listed=5{n1_mounts.join("")}"

    restart(each(Stop.all))
    expect send("b", "DROP n1 {stamp}") == "OK mounts=5 freed=2 released=2"
    expect send("b", "JOIN web n1:/a\nDROP n1 {stamp}") == "OK 1\nERR stale"
  })
}

// The last build that had no RENAME saved these, after CREATE web, CREATE old, JOIN web srv,
// JOIN web n1:/a twice, SLAVE old n2:/d and FREE old.
const spare_before_rename: [u8] = embed "old_data/before_rename/state_machine.0"
const snapshot_before_rename: [u8] = embed "old_data/before_rename/state_machine.1"

test "data from before RENAME opens with its stamps, and its mounts can be renamed" {
  files: [(Str, [u8])] = [
    ("data/state_machine.0", spare_before_rename),
    ("data/state_machine.1", snapshot_before_rename),
  ]
  with_server(files, () => {
    expect stamp_of("a", "n1") == 2 and stamp_of("a", "n2") == 3
    expect send("a", "RENAME srv n1:/srv") == "OK shared=1 master=0"
    expect send("a", "RENAME n2:/d n2:/e") == "OK shared=0 master=2"

    restart(each(Stop.shutdown, Stop.crash))
    expect send("b", "WHO 2") == "OK held group=old members=0 slaves=1\nslave n2:/e"
    expect send("b", "DROP n1 2") == "ERR stale"
  })
}
