import ./study
import ./state { VersionChoice }

test "a start that isn't backdated is refused if another host's has overtaken it" {
  (first, second) = (Moment.epoch() + 1ms, Moment.epoch() + 2ms)
  start: Command = :start("Team", each<VersionChoice>(:latest, :named(1)))
  var saved = State()
  _ = saved.add_design("study", study.plan(), Moment.epoch())
  expect run(edit saved, "study", start, second, second) == "OK game 1 playing 0:00"

  var draft = copy saved
  expect run(edit draft, "study", start, first, now: first) fails Refusal.overlap
  expect run(edit saved, "study", start, first, now: second) == "OK game 2 stopped 0:00"
}
