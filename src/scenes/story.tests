// Tells the server what happened in a room. Each call takes simulated time, so an age that's
// written by hand drifts. A story works out each age as it's sent, so that times come out exact.
import server/scenarios { wait }
import ../words
import ./running

// Its times count forward from when it began.
pub type Story { room: Text, began: MonotonicTime, made: MonotonicTime }

// A story that began that long ago.
pub fn Story.new(ago: Duration, room: Str = "cellar") -> Story {
  now = Clock.monotonic()
  Story { room, began: now - ago, made: now }
}

// The story's time right now.
pub fn Story.now(self) -> Duration { Clock.monotonic() - @began }

pub fn Story.wait_until(self, time: Duration) { wait(time - @now(), jumps: 5) }

fn Story.age(self, time: Duration) -> Text { "{(@now() - time).ms()}ms" }

// Backdates a host's command to that time, and returns the reply.
pub fn Story.host(self, time: Duration, command: Str) -> Text {
  running.host("AGO {@age(time)} {command}")
}

// Each line is a host's command, such as "STOP cellar", or a prop's event, such as "diary touch",
// and has to be accepted. An event that's told again for the same time has the same id.
pub fn Story.tell(self, lines: [(Duration, Str)]) {
  for (time, line) in lines {
    if line[0] is 'A'..='Z' {
      expect @host(time, line).starts_with("OK")
    } else {
      signal = line.cut(' ').1 else panic("an event is a puzzle and a signal")
      id = "{signal}-{(@began + time - MonotonicTime.distant_past()).ms()}"
      expect running.prop("{line} {id} {@age(time)}", @room) == "OK {id}"
    }
  }
}

// The reply about a game that's playing, and had played that long when the Story was made. It's for
// the call that comes after it.
pub fn Story.playing(self, number: Int, played: Duration) -> Text {
  "OK game {number} playing {words.clock_text(played + (Clock.monotonic() - @made))}"
}
