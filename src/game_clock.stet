// A game's clock, which runs only while the team has the room to itself. Whatever a prop feels at
// any other time is the work of staff.
import ./events { Event }

part proofs/game_clock

// It includes `from`, and not `to`.
pub data Period { from: Moment, to: Moment }

// A point in a game. `time` is the clock's reading, and `elapsed` is how long ago the game began,
// with its stops included. Everything in one stop has the same reading, so only an Instant tells
// which of two things came first.
pub data Instant { time: Duration, elapsed: Duration }

Instant is Ordered

pub const kickoff = Instant { time: 0s, elapsed: 0s }

const longest = Duration.from_seconds(Int.max_value())  // `forever` is only 31 years.

// The last instant with this reading.
pub fn Instant.last_at(time: Duration) -> Instant {
  claim result.time == time and every at: Instant { (at <= result) == (at.time <= time) }

  Instant { time, elapsed: longest }
}

// Play began with the start or with the host's word, and nothing stopped it or reset a prop since.
pub spec fn is_undisturbed(period: Period, start: Moment, events: [Event]) -> Bool {
  (period.from == start
      or any event in events { event.what is :resume and event.at == period.from })
    and every event in events {
      if event.what is :stop | :reset(_) { event.at <= period.from or period.to <= event.at }
    }
}

// The host has resumed after every stop and reset, of those that had happened by then.
pub spec fn is_resumed(events: [Event], at: Moment) -> Bool {
  every i in 0..events.size {
    if events[i].what is :stop | :reset(_) and events[i].at <= at {
      any j in i + 1..events.size { events[j].what is :resume and events[j].at <= at }
    }
  }
}

pub type GameClock {
  pub readonly periods: List<Period>,
  pub readonly is_running: Bool,  // Whether the last period was still going on at `until`.
}
  // No moment is in two periods, so none is played twice.
  claim @periods.size > 0 and are_apart(@periods)

spec fn are_apart(periods: [Period]) -> Bool {
  every j in 0..periods.size {
    periods[j].from <= periods[j].to and every i in 0..j { periods[i].to <= periods[j].from }
  }
}

// `events` are the game's, from `start` to `until`, in the order of their times.
pub fn GameClock.new(start: Moment, events: [Event], until: Moment) -> GameClock {
  require start <= until and every event in events { start <= event.at <= until }
  require every i in 1..events.size { events[i - 1].at <= events[i].at }

  claim every period in result.periods { is_undisturbed(period, start, events) }

  // The clock runs whenever it should, and at no other time.
  claim every at: Moment {
    result.is_team_alone(at) == (start <= at < until and is_resumed(events, at))
  }

  claim result.is_running == is_resumed(events, until)

  var periods = List<Period>(), running_since: Moment? = start
  for done, event in events {
    invariant if running_since is some(from) {
      (from == start or any other in events { other.what is :resume and other.at == from })
        and every earlier in events[..done] {
          if earlier.what is :stop | :reset(_) { earlier.at <= from }
        }
    }

    invariant every period in periods {
      start <= period.from and period.to <= latest(start, events[..done])
    }

    invariant if running_since is some(from) {
      start <= from <= latest(start, events[..done])
        and every period in periods { period.to <= from }
    }

    invariant every at: Moment {
      (start <= at and is_resumed(events[..done], at))
        == ((running_since is some(from) and from <= at)
          or any period in periods { period.from <= at < period.to })
    }

    if running_since is some(from) {
      if event.stops_play() {
        periods.push(Period { from, to: event.at })
        running_since = none
      }
    } else if event.what is :resume {
      running_since = event.at
    }
  }

  if running_since is some(from) { periods.push(Period { from, to: until }) }
  GameClock { periods, is_running: running_since is not none }
}

pub fn GameClock.is_team_alone(self, at: Moment) -> Bool {
  claim result == any period in @periods { period.from <= at < period.to }

  @periods.any(period => period.from <= at < period.to)
}

// A clock that's still running hasn't stopped just because its last period goes no further.
pub fn GameClock.stood_still(self, at: Moment) -> Bool {
  not @is_team_alone(at) and not (@is_running and at >= @periods[@periods.size - 1].to)
}

// How long the team had played by then.
pub fn GameClock.reading(self, at: Moment) -> Duration {
  claim result >= 0s
  claim result.micros() == played_by(@periods, at)

  var played = 0s
  for done, period in @periods {
    invariant if done > 0 { played <= @periods[done - 1].to - @periods[0].from }

    end = min(at, period.to)
    if period.from < end { played += end - period.from }
  }

  played
}

pub fn GameClock.instant(self, at: Moment) -> Instant {
  claim result.time == @reading(at)
  claim if at == @periods[0].from { result == kickoff }

  Instant { time: @reading(at), elapsed: at - @periods[0].from }
}

// What happened earlier has an earlier instant, even if the clock stood still in between.
pub proof fn instants_keep_order(clock: GameClock, earlier: Moment, later: Moment) {
  require earlier < later
  claim clock.instant(earlier) < clock.instant(later)
}

// How much of these periods had passed by then, in microseconds.
spec fn played_by(periods: [Period], at: Moment) -> Int {
  last = periods.last() else return 0
  played_by(periods[..periods.size - 1], at) + max((min(at, last.to) - last.from).micros(), 0)
}

// The reading is zero until the game begins. From one microsecond to the next, it then goes up by
// one if the team is alone, and otherwise stands still.
pub proof fn reading_keeps_time(clock: GameClock, at: Moment, next: Moment) {
  require next - at == 1us
  claim if at <= clock.periods[0].from { clock.reading(at) == 0s }
  claim clock.reading(next) - clock.reading(at) == if clock.is_team_alone(at) { 1us } else { 0s }
}

// A moment from which nothing that a prop feels can count, in a game with this time limit.
pub fn GameClock.closes_at(self, time_limit: Duration) -> Moment {
  proved require time_limit > 0s

  // It cuts off none of the team's time, and allows it no more than the limit.
  claim @reading(result) == min(time_limit, @reading(@periods[@periods.size - 1].to))
  claim every at: Moment {
    if @is_team_alone(at) { (at < result) == (@reading(at) < time_limit) }
  }

  var left = time_limit
  for done, period in @periods {
    invariant left > 0s and (time_limit - left).micros() == total_length(@periods[..done])

    if period.to - period.from >= left {
      proof cuts_play_at(@periods, done, period.from + left)
      return period.from + left
    }

    left -= period.to - period.from
  }

  @periods.last()?.to else panic("a game's first period begins at its start")
}
