// Lines, bursts, long replies, slow readers, timeouts and shutting down.
import tasks
import server/scenarios {
  checkpoint, close, send_sigterm, set_disk_fault, wait, write_bytes, write_bytes_until,
}
import ./helpers { send, with_server }

with scenarios

test "a line that isn't a request closes the connection, and the lines after it aren't run" {
  with_server(() => {
    bad_line = each("POST / HTTP/1.1", "CREATE", "", "CREATE {"x".repeat(2_000)}")
    reply = write_bytes("a", "CREATE red\n{bad_line}\nCREATE green\n", 1s)
    expect reply.bytes() == "OK 1\nERR syntax\n"
    expect reply.is_closed()
    expect send("b", "CREATE green") == "OK 2"
  })
}

test "a request may arrive in pieces, and end in CR LF" {
  with_server(() => {
    expect write_bytes("a", "CREATE r", 1s).bytes() == ""
    expect send("a", "ed\r") == "OK 1"
    expect send("a", "CREATE red") == "ERR exists 1"
  })
}

test "a line may be 1,024 bytes long with its ending, and no longer" {
  with_server(() => {
    ending = each("\n", "\r\n")
    longest = "CREATE red".pad_end(1_024 - ending.size) + ending
    expect write_bytes("a", longest, 1s).bytes() == "OK 1\n"

    reply = write_bytes("a", "FREE red".pad_end(1_025 - ending.size) + ending, 1s)
    expect reply.bytes() == "ERR syntax\n" and reply.is_closed()
    expect send("b", "CREATE red") == "ERR exists 1"
  })
}

test "a connection is closed after 10 minutes of silence, and what it made stays" {
  with_server(() => {
    expect send("a", "CREATE red") == "OK 1"
    wait(9m + 55s)
    expect send("a", "JOIN red m") == "OK 1"  // The 10 minutes start again.
    wait(9m + 55s)
    expect not write_bytes("a", "", 1s).is_closed()
    wait(5s)
    expect write_bytes("a", "", 1s).is_closed()
    expect send("b", "TRACE m") == "OK shared=1 master=0"
  })
}

// Creates the group "big", whose listing takes several write buffers. Returns that listing.
fn create_big_group() -> Text {
  mounts = List.filled_by(600, i => "{i.zero_pad(3)}{"x".repeat(250)}")
  expect send("builder", "CREATE big") == "OK 1"
  for some_mounts in mounts.chunks(200) {
    _ = send("builder", some_mounts.map(mount => "JOIN big {mount}").join("\n"))
  }

  "ERR has_members 600\n{mounts.map(mount => "member {mount}\n").join("")}"
}

test "long replies arrive whole and in order, before the connection is closed" {
  with_server(() => {
    listing = create_big_group()
    reply = write_bytes("a", "FREE big\nCREATE red\nFREE big\nBYE\n", 10s)
    expect reply.bytes() == "{listing}OK 2\n{listing}ERR syntax\n"
    expect reply.is_closed()
  })
}

test "a client that doesn't read holds up only itself" {
  with_server(() => {
    listing = create_big_group()
    first_part = write_bytes("slow", "{"FREE big\n".repeat(6)}CREATE late\n", 0s).bytes()
    wait(1s)
    expect send("quick", "CREATE early\nWHO 3") == "OK 2\nOK free"

    rest = write_bytes("slow", "", 10s).bytes()
    expect first_part + rest == "{listing.repeat(6)}OK 3\n"
  })
}

test "a client that stops reading is disconnected, and its later requests aren't run" {
  with_server(() => {
    _ = create_big_group()
    _ = write_bytes("stuck", "{"FREE big\n".repeat(6)}CREATE late\n", 0s)
    wait(2m)
    expect write_bytes("stuck", "", 10s).is_closed()
    expect send("quick", "WHO 2") == "OK free"
  })
}

test "a request behind a listing isn't run when its client hangs up without reading that" {
  with_server(() => {
    _ = create_big_group()
    _ = write_bytes("gone", "{"FREE big\n".repeat(2)}CREATE late\n", 0s)
    wait(3s)
    close("gone")
    wait(1s)
    expect send("quick", "WHO 2") == "OK free"
  })
}

test "a client may leave a reply unread for 30 seconds" {
  with_server(() => {
    listing = create_big_group()
    (pause, is_kept) = each((29s, true), (31s, false))
    first_part = write_bytes("slow", "FREE big\n".repeat(6), 0s).bytes()
    wait(pause)
    rest = write_bytes("slow", "", 10s)
    expect rest.is_closed() == not is_kept
    expect (first_part + rest.bytes() == listing.repeat(6)) == is_kept
  })
}

test "a burst that takes several batches is answered in order" {
  with_server(() => {
    requests = List.filled_by(2_500, i => "CREATE g{i}").join("\n")
    expect send("a", requests) == List.filled_by(2_500, i => "OK {i + 1}").join("\n")
  })
}

test "a burst of FREEs shares its waits for the disk, as other commands do" {
  with_server(() => {
    _ = send("a", List.filled_by(1_000, i => "CREATE g{i}").join("\n"))
    set_disk_fault(:slow(10ms))
    requests = List.filled_by(1_000, i => "FREE g{i}\n").join("")
    replies = List.filled_by(1_000, i => "OK {i + 1} 0\n").join("")
    reply = write_bytes_until("a", requests, 200ms, each => each.bytes() == replies)
    expect reply.bytes().size == replies.size and reply.bytes() == replies
  })
}

test "a request that's cut off by a disconnect isn't run" {
  with_server(() => {
    expect write_bytes("a", "CREATE red\nFREE red", 1s).bytes() == "OK 1\n"
    close("a")
    expect send("b", "CREATE red") == "ERR exists 1"
  })
}

test "a shutdown answers the requests that it has read" {
  with_server(() => {
    expect send("a", "CREATE red") == "OK 1"
    set_disk_fault(:slow(500ms))
    (reply, _) = tasks.all(
      () => write_bytes_until(
        "a",
        "{"FREE none\n".repeat(5)}CREATE green\n",
        10s,
        each => each.is_closed(),
      ),
      () => {
        wait(100ms)
        send_sigterm()
      },
    )
    expect reply.bytes() == "{"ERR no_group\n".repeat(5)}OK 2\n"
  })
}

test "a shutdown doesn't wait long for a client that's idle or doesn't read" {
  with_server(() => {
    _ = create_big_group()
    _ = write_bytes("stuck", "FREE big\n".repeat(6), 0s)
    wait(1s)
    since = checkpoint()
    send_sigterm()
    expect since.exit_codes() == [0]
    elapsed_ms = checkpoint().at - since.at
    expect elapsed_ms < 5_000
  })
}
