// Runs the real main on a simulated network, disk and clock, and talks to it.
import server/scenarios { close, power_loss, start, udp_connect_to, write_bytes }
import ../main
import ../study

pub const token = "0123456789abcdef"

pub const key = "fedcba9876543210"

// README.md's room.
pub const cellar = """
  DESIGN cellar 1h 5m
  diary
  portrait
  clock needs diary
  safe needs clock and portrait
  vent needs portrait
  door needs safe or vent and clock
  .
  """

// The smaller room of src/study.tests.
fn study_design() -> Text {
  (["DESIGN study 1h 5m"] + study.plan().lines() + ["."]).join("\n")
}

// Sends a request on the named connection, which stays open. Returns the reply, which is empty if
// there wasn't one. Each call takes a tenth of a second.
pub fn send(connection: Str, request: Str) -> Text {
  write_bytes(connection, "{request}\n", 10s).bytes().utf8_lossy().trim_end()
}

pub fn sign_in(connection: Str) { expect send(connection, "AUTH {token}") == "OK" }

pub fn host(request: Str) -> Text { send("host", request) }

// Sends a datagram from the named socket, and returns the reply, if there is one.
pub fn datagram(socket: Str, text: Str) -> Text {
  udp_connect_to(socket, 8091)
  send(socket, text)
}

// Sends an event such as "safe solved 7 90s".
pub fn prop(event: Str, room: Str = "cellar", socket: Str = "prop") -> Text {
  datagram(socket, "{key} {room} {event}")
}

// Starts the server, signs the host in and describes a room.
pub fn with_room(plan: Str, scenario: fn()) {
  settings = [
    "--listen",
    "127.0.0.1:8090",
    "--props",
    "127.0.0.1:8091",
    "CONSOLE_TOKENS=ann:{token}",
    "PROP_KEY={key}",
  ]
  scenarios.run(main.main, settings: settings.map(each => each[..]), () => {
    sign_in("host")
    expect host(plan) == "OK version 1"
    scenario()
  })
}

pub fn with_cellar(scenario: fn()) { with_room(cellar, scenario) }

pub fn with_study(scenario: fn()) { with_room(study_design(), scenario) }

// Cuts the power, starts the server and signs the host in again.
pub fn restart() {
  close("host")
  power_loss()
  start([])
  sign_in("host")
}
