import ./design
import ./study

const first = Moment.epoch() + 1ms
const second = Moment.epoch() + 2ms

// Carries out a console's line that was read at `now`.
fn run_line(edit saved: State, line: Str, now: Moment) -> Text {
  :command(room, command, age) = protocol.parse(line) else panic("the line is a host's command")
  run(edit saved, room, command, now - age, now)
}

fn with_study() -> State {
  var saved = State()
  _ = saved.add_design("study", study.plan(), Moment.epoch())
  saved
}

test "a start with no age, or one of zero, is refused if another host's has overtaken it" {
  line = "START {each("study", "study@1")} Team"
  var saved = with_study()
  expect run_line(edit saved, line, second) == "OK game 1 playing 0:00"

  var draft = copy saved
  expect run_line(edit draft, "{each("", "AGO 0s")} {line}", first) fails Refusal.overlap
  expect run_line(edit saved, "AGO 1ms {line}", second) == "OK game 2 stopped 0:00"
}

test "only a plain start gets a version that has overtaken it" {
  var saved = with_study()
  expect saved.add_design("study", design.parse(1h, 5m, ["hatch"]), second) == 2

  (line, version) = each(("START study Team", 2), ("AGO 0s START study Team", 1))
  expect run_line(edit saved, line, first) == "OK game 1 playing 0:00"
  expect saved.booking("study", 1).version == version
}
