import ./events { Happening }

fn minute(n: Int) -> Moment { Moment.epoch() + 1m * n }

fn clock_with(events: [(Int, Happening)]) -> GameClock {
  GameClock(minute(10), events.map(((n, what)) => Event { at: minute(n), what }), minute(100))
}

test "the clock runs from the start" {
  clock = clock_with([(20, :touch("safe")), (30, :resume)])
  expect clock.is_running and clock.reading(minute(45)) == 35m and clock.reading(minute(5)) == 0s
  expect clock.is_team_alone(minute(10)) and not clock.is_team_alone(minute(9))
}

test "a stop or a reset holds the clock until the host resumes" {
  clock = clock_with([(20, each(:stop, :reset("safe"))), (25, :reset("door")), (30, :resume)])
  expect clock.is_team_alone(minute(each(19, 30, 99)))
  expect not clock.is_team_alone(minute(each(20, 22, 29)))
  expect clock.reading(minute(25)) == 10m and clock.reading(minute(45)) == 25m
}

test "of a stop and a resume at the same moment, the one that was told last holds" {
  expect clock_with([(20, :stop), (20, :resume)]).is_team_alone(minute(20))

  stopped = clock_with([(15, :stop), (20, :resume), (20, :stop)])
  expect not stopped.is_running and not stopped.is_team_alone(minute(20))
}

test "a game closes at its time limit, not counting stops, or else when it was last stopped" {
  clock = clock_with([(20, :stop), (30, :resume), (60, :stop)])
  expect clock.closes_at(5m) == minute(15) and clock.closes_at(15m) == minute(35)
  expect clock.closes_at(1h) == minute(60)
}
