// Settings, and data that is missing, damaged, copied or in use.
import server/scenarios { read_file_bytes, run_command, send_sigterm, start, write_file }
import ../main
import ./helpers { send, with_server }

with scenarios

test "with no arguments, the program asks for --listen" {
  scenarios.run(main.main, autostart: false, () => {
    refused = run_command("")
    expect refused.exit_code == 2 and refused.stderr.contains("--listen")
  })
}

const data_files: List<Text> = ["state_machine.0", "state_machine.1"]

fn read_data_file(name: Str) -> List<u8> {
  read_file_bytes("data/{name}") else panic("the data has {name}")
}

test "data that has been overwritten stops the server, and is left as it was" {
  with_server(() => {
    expect send("a", "CREATE web") == "OK 1"
    send_sigterm()
    damaged = data_files.map(name => List.filled(read_data_file(name).size, u8('x')))
    for i, name in data_files { write_file("data/{name}", damaged[i]) }

    refused = run_command("--listen 127.0.0.1:8090")
    expect refused.exit_code == 4 and refused.stdout == ""
    expect data_files.map(name => read_data_file(name)) == damaged
  })
}

test "with DATA_THERE=1, a missing data folder doesn't restart the numbers from 1" {
  with_server(() => {
    expect send("a", "CREATE red") == "OK 1"
    send_sigterm()

    refused = run_command("DATA_THERE=1 --listen 127.0.0.1:8090 --data elsewhere")
    expect refused.exit_code == 2 and refused.stdout == ""
    expect refused.stderr.contains("DATA_THERE")

    start(["DATA_THERE=1"])
    expect send("b", "CREATE green") == "OK 2"
  })
}

test "a copy of the data that's made after a clean stop issues no number again" {
  with_server(() => {
    for line in ["CREATE web", "SLAVE web n1:/a", "FREE web", "CREATE logs"] {
      expect send("a", line).starts_with("OK")
    }

    send_sigterm()
    for name in data_files { write_file("copy/{name}", read_data_file(name)) }
    start(["DATA_THERE=1", "--listen", "127.0.0.1:8090", "--data", "copy"])
    expect send("b", "CREATE new") == "OK 3"
  })
}

test "a second server can't issue numbers from the same data" {
  with_server(() => {
    expect send("a", "CREATE red") == "OK 1"
    refused = run_command("--listen 127.0.0.1:7400")
    expect refused.exit_code == 3 and refused.stdout == ""
    expect send("a", "CREATE green") == "OK 2"
  })
}
