// Lemmas about the game clock.
part of game_clock

spec fn latest(start: Moment, events: [Event]) -> Moment { events.last()?.at else start }

spec fn total_length(periods: [Period]) -> Int {
  last = periods.last() else return 0
  total_length(periods[..periods.size - 1]) + (last.to - last.from).micros()
}

proof fn played_within(periods: [Period], i: Int, at: Moment) {
  require are_apart(periods) and 0 <= i < periods.size and periods[i].from <= at <= periods[i].to
  claim played_by(periods, at) == total_length(periods[..i]) + (at - periods[i].from).micros()

  if i < periods.size - 1 {
    played_within(periods[..periods.size - 1], i, at)
  } else {
    played_in_full(periods[..i], at)
  }
}

proof fn played_in_full(periods: [Period], at: Moment) {
  require every period in periods { period.from <= period.to <= at }
  claim played_by(periods, at) == total_length(periods)

  if periods.size > 0 { played_in_full(periods[..periods.size - 1], at) }
}

// A moment in the period `i` splits the play into what's before its reading and what isn't.
proof fn cuts_play_at(periods: [Period], i: Int, cut: Moment) {
  require are_apart(periods) and 0 <= i < periods.size and periods[i].from <= cut <= periods[i].to
  claim played_by(periods, cut) == total_length(periods[..i]) + (cut - periods[i].from).micros()
  claim played_by(periods, cut) <= played_by(periods, periods[periods.size - 1].to)
  claim every at: Moment {
    if any period in periods { period.from <= at < period.to } {
      (at < cut) == (played_by(periods, at) < played_by(periods, cut))
    }
  }

  played_within(periods, i, cut)
}
