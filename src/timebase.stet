// The server's time. It's set from the machine's clock at startup, and from then on it only runs
// forward, steadily. Otherwise a correction to that clock could move staff's work into a game.
//
// Nor can it go back before what's saved, so it may have to lead a clock that was set back. It then
// keeps that lead for good, since giving it up would take that much time from a game.

pub type Timebase { pub readonly lead: Duration, origin: Moment, since: MonotonicTime }

// `last_lead` is the last run's, and `not_before` is the latest time that an earlier run saved.
pub fn Timebase.new(last_lead: Duration, not_before: Moment) -> Timebase {
  now = Clock.now()
  lead = max(last_lead, not_before - now)
  Timebase { lead, origin: now + lead, since: Clock.monotonic() }
}

pub fn Timebase.now(self) -> Moment { @origin + (Clock.monotonic() - @since) }
