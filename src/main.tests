// These tests run the real main on a simulated network, disk and clock.
import server/scenarios { checkpoint, power_loss, send_sigterm, start, write_bytes }

with scenarios

const token = "0123456789abcdef"

const cellar = """
  DESIGN cellar 1h 5m
  diary
  portrait
  safe needs diary and portrait
  vent needs portrait
  door needs safe or vent
  .
  """

// Sends a request on the named connection, which stays open. Returns the reply, which is empty if
// there wasn't one. Each call takes a tenth of a second.
fn send(connection: Str, request: Str) -> Text {
  write_bytes(connection, "{request}\n", 10s).bytes().utf8_lossy().trim_end()
}

fn sign_in(connection: Str) { expect send(connection, "AUTH {token}") == "OK" }

fn host(request: Str) -> Text { send("host", request) }

// Starts the server, signs the host in and describes the cellar.
fn with_cellar(scenario: fn()) {
  settings = ["--listen", "127.0.0.1:8090", "CONSOLE_TOKENS=ann:{token}"]
  scenarios.run(main, settings: settings.map(each => each[..]), () => {
    sign_in("host")
    expect host(cellar) == "OK version 1"
    scenario()
  })
}

// ## The console

test "nothing runs without a token" {
  with_cellar(() => {
    first_line = each("AUTH wrong", "AUTH ", "SHOW cellar")
    reply = write_bytes("stranger", "{first_line}\nSHOW cellar\n", 1s)
    expect reply.bytes() == "ERR token\n" and reply.is_closed()
  })
}

test "a line that isn't a command closes the connection" {
  with_cellar(() => {
    reply = write_bytes("host", "HELLO\nSHOW cellar\n", 1s)
    expect reply.bytes() == "ERR unknown: that isn't a command\n" and reply.is_closed()
  })
}

test "a shutdown doesn't wait for an idle console" {
  with_cellar(() => {
    since = checkpoint()
    send_sigterm()
    expect since.exit_codes() == [0] and checkpoint().at - since.at < 1000
  })
}

// ## Designs

test "each new design is a version, and all of them survive a power failure" {
  with_cellar(() => {
    expect host(cellar) == "OK version 1"
    expect host("DESIGN cellar 45m\n# Much easier.\n\ndoor  # The exit.\n.") == "OK version 2"

    power_loss()
    start([])
    sign_in("designer")
    expect send("designer", "SHOW cellar") == "OK 3\nDESIGN cellar 45m 5m\ndoor\n."
    expect send("designer", "SHOW cellar 1") == "OK 7\n{cellar}"
    expect send("designer", "SHOW cellar 3").starts_with("ERR version")
    expect send("designer", "SHOW attic").starts_with("ERR room")
  })
}

test "a faulty design changes nothing" {
  with_cellar(() => {
    expect host("DESIGN cellar 1h\ndoor needs key\nkey\n.")
      == "ERR design: puzzle 1: a puzzle can only need puzzles from earlier lines"
    expect host("DESIGN cellar 1h\n{List.filled_by(150, i => "p{i}").join("\n")}\n.")
      == "ERR design: puzzle 101: a room can have at most 100 puzzles"
    expect host("DESIGN cellar {each("0m", "25h", "60")}").starts_with("ERR syntax")
    expect host("SHOW cellar") == "OK 7\n{cellar}"
  })
}
