// Lemmas about the game clock.
part of game_clock

spec fn is_in_order(events: [Event]) -> Bool {
  every i in 0..events.size {
    every j in i..events.size { events[i].at <= events[j].at }
  }
}

spec fn latest(start: Moment, events: [Event]) -> Moment { events.last()?.at else start }

proof fn ticks(periods: [Period], at: Moment, next: Moment) {
  require next - at == 1us and are_apart(periods)
  claim if periods.size > 0 and at <= periods[0].from { played_by(periods, at) == 0 }
  claim played_by(periods, next) - played_by(periods, at)
    == if any period in periods { period.from <= at < period.to } { 1 } else { 0 }

  if periods.size > 0 { ticks(periods[..periods.size - 1], at, next) }
}

spec fn total_length(periods: [Period]) -> Int {
  last = periods.last() else return 0
  total_length(periods[..periods.size - 1]) + (last.to - last.from).micros()
}

proof fn played_within(periods: [Period], i: Int, at: Moment) {
  require are_apart(periods) and 0 <= i < periods.size and periods[i].from <= at <= periods[i].to
  claim played_by(periods, at) == total_length(periods[..i]) + (at - periods[i].from).micros()

  if i < periods.size - 1 {
    played_within(periods[..periods.size - 1], i, at)
  } else {
    played_in_full(periods[..i], at)
  }
}

proof fn played_in_full(periods: [Period], at: Moment) {
  require every period in periods { period.from <= period.to <= at }
  claim played_by(periods, at) == total_length(periods)

  if periods.size > 0 { played_in_full(periods[..periods.size - 1], at) }
}

proof fn only_grows(periods: [Period], early: Moment, late: Moment) {
  claim if early <= late { played_by(periods, early) <= played_by(periods, late) }
  claim if early < late and any period in periods { period.from <= early < period.to } {
    played_by(periods, early) < played_by(periods, late)
  }

  if periods.size > 0 { only_grows(periods[..periods.size - 1], early, late) }
}

// A moment in the period `i` splits the play into what's before its reading and what isn't.
proof fn cuts_play_at(periods: [Period], i: Int, cut: Moment) {
  require are_apart(periods) and 0 <= i < periods.size and periods[i].from <= cut <= periods[i].to
  claim played_by(periods, cut) == total_length(periods[..i]) + (cut - periods[i].from).micros()
  claim played_by(periods, cut) <= played_by(periods, periods[periods.size - 1].to)
  claim every at: Moment {
    if any period in periods { period.from <= at < period.to } {
      (at < cut) == (played_by(periods, at) < played_by(periods, cut))
    }
  } by {
    only_grows(periods, at, cut)
    only_grows(periods, cut, at)
  }

  played_within(periods, i, cut)
  only_grows(periods, cut, periods[periods.size - 1].to)
}
