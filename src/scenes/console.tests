// Signing in to a console, and describing rooms.
import server/scenarios { power_loss, start, wait, write_bytes }
import ./running { cellar, host, key, send, sign_in, with_cellar }

with scenarios

// ## Connections

test "nothing runs without a token" {
  with_cellar(() => {
    first_line = each("AUTH wrong", "AUTH ", "SHOW cellar")
    reply = write_bytes("stranger", "{first_line}\nSHOW cellar\n", 1s)
    expect reply.bytes() == "ERR token\n" and reply.is_closed()
  })
}

test "a prop's key isn't a console's token" {
  with_cellar(() => {
    reply = write_bytes("stranger", "AUTH {key}\nSHOW cellar\n", 1s)
    expect reply.bytes() == "ERR token\n" and reply.is_closed()
  })
}

test "a line that isn't a command closes the connection" {
  with_cellar(() => {
    line = each<List<u8>>(copy "HELLO".bytes, [0xff])
    reply = write_bytes("host", concat([line, "\nSHOW cellar\n"]), 1s)
    expect reply.bytes() == "ERR unknown: that isn't a command\n" and reply.is_closed()
  })
}

test "a line can have 4,096 bytes, and a longer one closes the connection" {
  with_cellar(() => {
    expect host("\n \n{"SHOW cellar".pad_end(4_096)}") == "OK 8\n{cellar}"
    reply = write_bytes("host", "{"SHOW cellar".pad_end(4_097)}\n", 1s)
    expect reply.bytes() == "ERR syntax: the line is too long\n" and reply.is_closed()
  })
}

test "a console may be silent for a day, and no longer" {
  with_cellar(() => {
    wait(23h + 59m, jumps: 10)
    expect host("SHOW cellar") == "OK 8\n{cellar}"
    wait(24h + 1m, jumps: 10)
    expect write_bytes("host", "", 1s).is_closed()
  })
}

// ## Designs

test "each new design is a version, and all of them survive a power failure" {
  with_cellar(() => {
    expect host(cellar) == "OK version 1"
    expect host("DESIGN cellar 45m\n# Much easier.\n\ndoor  # The exit.\n.") == "OK version 2"

    power_loss()
    start([])
    sign_in("designer")
    expect send("designer", "SHOW cellar") == "OK 3\nDESIGN cellar 45m 5m\ndoor\n."
    expect send("designer", "SHOW cellar 1") == "OK 8\n{cellar}"
    expect send("designer", "SHOW cellar 3").starts_with("ERR version")
    expect send("designer", "SHOW attic").starts_with("ERR room")
  })
}

test "a faulty design changes nothing" {
  with_cellar(() => {
    expect host("DESIGN cellar 1h\ndoor needs key\nkey\n.")
      == "ERR design: puzzle 1: a puzzle can only need puzzles from earlier lines"
    expect host("DESIGN cellar 1h\n{List.filled_by(150, i => "p{i}").join("\n")}\n.")
      == "ERR design: puzzle 101: a room can have at most 100 puzzles"
    expect host("DESIGN cellar {each("0m", "25h", "60")}").starts_with("ERR syntax")
    expect host("SHOW cellar") == "OK 8\n{cellar}"
  })
}
