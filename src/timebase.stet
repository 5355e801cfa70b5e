// The server's time. It's set from the machine's clock at startup, and from then on it only runs
// forward, steadily. Otherwise a correction to that clock could move staff's work into a game.

pub type Timebase { origin: Moment, since: MonotonicTime }

// `not_before` is the latest time that an earlier run saved.
pub fn Timebase.new(not_before: Moment) -> Timebase {
  Timebase { origin: max(Clock.now(), not_before), since: Clock.monotonic() }
}

pub fn Timebase.now(self) -> Moment { @origin + (Clock.monotonic() - @since) }
