// A game's clock, which runs only while the team has the room to itself. Whatever a prop feels at
// any other time is the work of staff.
import ./events { Event }

// It includes `from`, and not `to`.
pub data Period { from: Moment, to: Moment }

pub spec fn is_in_order(events: [Event]) -> Bool {
  every i in 0..events.size {
    every j in i..events.size { events[i].at <= events[j].at }
  }
}

// Play began with the start or with the host's word, and nothing stopped it or reset a prop since.
pub spec fn is_undisturbed(period: Period, start: Moment, events: [Event]) -> Bool {
  (period.from == start
      or any event in events { event.what is :resume and event.at == period.from })
    and every event in events {
      if event.what is :stop | :reset(_) { event.at <= period.from or period.to <= event.at }
    }
}

pub type GameClock {
  pub readonly periods: List<Period>,
  pub readonly is_running: Bool,  // Whether the last period was still going on at `until`.
}

// `events` are the game's, from `start` to `until`, in the order of their times.
pub fn GameClock.new(start: Moment, events: [Event], until: Moment) -> GameClock {
  claim if is_in_order(events) and every event in events { event.at <= until } {
    every period in result.periods { is_undisturbed(period, start, events) }
  }

  var periods = List<Period>(), running_since: Moment? = start
  for event in events {
    if running_since is some(from) {
      if event.stops_play() {
        periods.push(Period { from, to: event.at })
        running_since = none
      }
    } else if event.what is :resume {
      running_since = event.at
    }
  }

  if running_since is some(from) { periods.push(Period { from, to: until }) }
  GameClock { periods, is_running: running_since is not none }
}

pub fn GameClock.is_team_alone(self, at: Moment) -> Bool {
  claim result == any period in @periods { period.from <= at < period.to }

  @periods.any(period => period.from <= at < period.to)
}

// How long the team had played by then.
pub fn GameClock.reading(self, at: Moment) -> Duration {
  claim result >= 0s

  var played = 0s
  for period in @periods {
    end = min(at, period.to)
    if period.from < end { played += end - period.from }
  }

  played
}

// A moment from which nothing that a prop feels can count, in a game with this time limit.
pub fn GameClock.closes_at(self, time_limit: Duration) -> Moment {
  var left = time_limit
  for period in @periods {
    if period.to - period.from >= left { return period.from + left }
    left -= period.to - period.from
  }

  @periods.last()?.to else panic("a game's first period begins at its start")
}
