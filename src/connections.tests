// Signing in to the real main, the limits on a line, and what ends a connection.
import server/scenarios { checkpoint, send_sigterm, wait, write_bytes }
import ./scenes { ask_each, keys_of_every_length, send, sign_in, token, with_server }

with scenarios

test "an operator's commands are refused until that connection has signed in" {
  with_server(() => {
    sign_in("op")
    for request in ["INIT a=1", "NODES", "TRACK k", "UNTRACK k", "DRAIN a 0", "STEPS"] {
      expect send("client", request) == "ERR not_operator"
    }

    for request in ["PLAN a 0", "PLANNED", "COMMIT 1", "COMMITTED 1", "CANCEL 1"] {
      expect send("client", request) == "ERR not_operator"
    }

    expect send("op", "NODES") == "ERR no_fleet"
  })
}

test "a wrong token closes the connection" {
  with_server(() => {
    reply = write_bytes("guesser", "AUTH {token}0\nAUTH {token}\n", 1s)
    expect reply.bytes() == "ERR bad_token\n"
    expect reply.is_closed()
  })
}

test "so it does for an operator who has signed in, and the lines after it aren't run" {
  with_server(() => {
    for connection in ["op", "after"] { sign_in(connection) }
    expect send("op", "INIT a=9") == "OK"
    reply = write_bytes("op", "AUTH wrong\nDRAIN a 1\n", 1s)
    expect reply.bytes() == "ERR bad_token\n"
    expect reply.is_closed()
    expect send("after", "NODES") == "OK 1\na 9"
  })
}

test "only an operator may send a long line" {
  with_server(() => {
    line = "INIT {" ".repeat(2048)}a=1"
    expect send("client", line) == "ERR line_too_long"
    sign_in("op")
    expect send("op", line) == "OK"
  })
}

test "a line has up to 2 KiB, or 128 KiB for an operator" {
  with_server(() => {
    sign_in("op")
    for (connection, limit) in [("client", 2_048), ("op", 131_072)] {
      expect send(connection, "OWNER k".pad_end(limit)) == "ERR no_fleet"
      reply = write_bytes(connection, "{"OWNER k".pad_end(limit + 1)}\n", 1s)
      expect reply.bytes() == "ERR line_too_long\n"
      expect reply.is_closed()
    }
  })
}

// This only listens, so it doesn't count as the client saying something.
fn is_closed(connection: Str) -> Bool { write_bytes(connection, "", 100ms).is_closed() }

test "a connection is closed once it has been silent for 10 minutes" {
  with_server(() => {
    if each(true, false) { sign_in("quiet") }
    wait(5m)
    expect send("quiet", "OWNER k") == "ERR no_fleet"
    wait(10m - 2s)
    expect not is_closed("quiet")
    wait(4s)
    expect is_closed("quiet")
  })
}

test "an operator's line is read whole, wherever it's split, and may end in CR LF" {
  with_server(() => {
    sign_in("op")
    line = "{"NODES".pad_end(each(6, 131_072))}\r\n"
    at = each(3, line.size - 2, line.size - 1)
    expect write_bytes("op", line[..at], 1s).bytes() == ""
    expect send("op", "{line[at..]}STEPS") == "ERR no_fleet\nERR no_fleet"
  })
}

test "a client and an operator are told the same owner, at every length of key" {
  with_server(() => {
    sign_in("op")
    expect send("op", "INIT {List.filled_by(1_000, i => "n{i}=1").join(" ")}") == "OK"
    for keys in keys_of_every_length().chunks(16) {
      owners = ask_each("client", "OWNER", keys)
      expect ask_each("op", "OWNER", keys) == owners

      // A line that comes in parts is put together in another way.
      for i, key in keys {
        expect write_bytes("op", "OWNER {key[..key.size / 2]}", 10ms).bytes() == ""
        expect send("op", key[key.size / 2..]) == "OK {owners[i]}"
      }
    }
  })
}

test "a line has to arrive within 30 s, even if its bytes keep coming" {
  with_server(() => {
    if each(true, false) { sign_in("slow") }
    for part in ["OWN", "ER", " ", "k"] { expect not write_bytes("slow", part, 7s).is_closed() }
    expect send("slow", "") == "ERR no_fleet"

    for part in ["OWN", "ER", " ", "k"] { expect not write_bytes("slow", part, 7s).is_closed() }
    expect write_bytes("slow", "k", 4s).is_closed()
  })
}

test "a line that isn't a command closes the connection, and the lines after it aren't run" {
  with_server(() => {
    sign_in("op")
    sign_in("stranger")
    reply = write_bytes("stranger", "HELLO\nINIT a=1\n", 1s)
    expect reply.bytes() == "ERR unknown_command\n"
    expect reply.is_closed()
    expect send("op", "NODES") == "ERR no_fleet"
  })
}

test "a line of HTTP closes the connection, with no reply if it's the first line" {
  with_server(() => {
    first = write_bytes("browser", "GET / HTTP/1.1\n", 1s)
    expect first.bytes() == "" and first.is_closed()

    expect send("client", "DRAIN a x") == "ERR bad_weight"
    expect send("client", "DRAIN a 1") == "ERR not_operator"
    later = write_bytes("client", "GET / HTTP/1.1\n", 1s)
    expect later.bytes() == "ERR unknown_command\n" and later.is_closed()
  })
}

test "a shutdown doesn't wait for an idle client" {
  with_server(() => {
    sign_in("op")
    expect send("op", "INIT a=1") == "OK"
    since = checkpoint()
    send_sigterm()
    expect since.exit_codes() == [0]
    expect checkpoint().at - since.at < 1000
  })
}
