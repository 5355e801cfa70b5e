// What REPORT shows.
import server/scenarios { wait }
import ./pages
import ./running { host, with_cellar, with_study }
import ./story { Story }

with scenarios

test "a report adds up the games of one version" {
  with_study(() => {
    Story(ago: 6h, room: "study").tell([
      (0m, "START study Team"),
      (2m, "diary solved"),
      (4m, "HINT study portrait Look up"),
      (10m, "HINT study portrait Behind the frame"),
      (12m, "portrait solved"),
      (20m, "safe solved"),
      (30m, "door solved"),
      (35m, "vent solved"),
    ])
    Story(ago: 4h, room: "study").tell([
      (0m, "START study Team"),
      (4m, "diary solved"),
      (5m, "HINT study portrait Look up"),
      (6m, "portrait touch"),
      (7m, "safe touch"),
      (24m, "safe solved"),
      (50m, "door reset"),
      (51m, "portrait solved"),
    ])
    Story(ago: 2h, room: "study").tell([
      (0m, "START study Team"),
      (6m, "diary solved"),
      (36m, "SKIP study portrait"),
      (40m, "vent solved"),
      (58m, "HINT study door Push"),
    ])
    expect host("DESIGN study 1h\nhatch\n.") == "OK version 2"
    expect host("START study Later") == "OK game 4 playing 0:00"

    page = pages.report("REPORT study 1")
    expect page.summary == "Version 1, 3 games, 1 stopped, 1 escaped, 1 out-of-time"
    expect page.puzzles.rows() == [
      "diary 4:00 - 3 0 0 0 0 0",
      "portrait 24:00+ 18:00+ 1 0 1 1 0 0",
      "safe 4:00-8:00 - 1 1 1 0 0 1",
      "vent 4:00 - 1 0 1 0 1 0",
      "door 20:00+ - 1 0 2 0 0 0",
    ]
    expect page.shortcuts.rows() == ["safe 1 portrait"]
    expect page.bottlenecks.rows() == ["portrait 3 20:00 43%", "door 3 18:40 40%"]
    expect page.hints.rows() == [
      "portrait 2 0 0 2 1 ignored, 1 tried Look up",
      "portrait 1 1 0 0 - Behind the frame",
      "door 1 0 1 0 - Push",
    ]
    expect pages.report("REPORT study").summary == "Version 2, 1 game, 1 playing"
  })
}

test "a report has the worst first, and a range for a median that isn't known" {
  with_study(() => {
    Story(ago: 6h, room: "study").tell([
      (0m, "START study Team"),
      (1m, "HINT study diary Read it"),
      (2m, "vent solved"),
      (3m, "diary solved"),
      (8m, "portrait solved"),
      (9m, "door solved"),
    ])
    Story(ago: 4h, room: "study").tell([
      (0m, "START study Team"),
      (1m, "HINT study door Push hard"),
      (2m, "safe solved"),
      (4m, "SKIP study diary"),
      (20m, "door solved"),
    ])
    Story(ago: 2h, room: "study").tell([
      (0m, "START study Team"),
      (1m, "HINT study door Push   hard"),
      (2m, "safe solved"),
      (10m, "diary solved"),
      (12m, "door solved"),
    ])

    page = pages.report("REPORT study")
    expect page.puzzles.row("diary") == "diary 4:00-10:00 - 2 0 0 1 0 0"
    expect page.shortcuts.rows() == ["safe 2 diary and portrait", "vent 1 portrait"]
    expect page.hints.rows() == ["door 2 0 0 2 2 early Push hard", "diary 1 1 0 0 - Read it"]
    expect pages.game("GAME study 2").puzzles.row("diary") == "diary 0:00 4:00 4:00 - 0 0 skipped"
  })
}

test "the bottleneck that cost the most time comes first" {
  with_study(() => {
    expect host("DESIGN study 10m\nkey\ndoor needs key\n.") == "OK version 2"
    wait(3h, jumps: 5)
    Story(ago: 2h, room: "study").tell([(0m, "START study Team"), (3m, "key solved")])
    expect pages.report("REPORT study").bottlenecks.rows() == ["door 1 7:00 70%", "key 1 3:00 30%"]
  })
}

test "what the host does during a stop keeps its order, though the clock stands still" {
  with_study(() => {
    Story(ago: 2h, room: "study").tell([
      (0m, "START study Team"),
      (10m, "STOP study"),
      (11m, "HINT study diary Try it again"),
      (12m, "HINT study safe Turn it left"),
      (13m, "SKIP study diary"),
      (14m, "SKIP study vent"),
      (15m, "SKIP study portrait"),
      (16m, "HINT study portrait Never mind that"),
      (20m, "RESUME study"),
    ])

    expect pages.game("GAME study").hints.rows() == [
      "10:00 diary undecided Try it again",
      "10:00 safe early Turn it left",
      "10:00 portrait late Never mind that",
    ]
  })
}

test "a puzzle that's skipped before its clue, in one stop, isn't in the median" {
  with_study(() => {
    Story(ago: 4h, room: "study")
      .tell([(0m, "START study Team"), (2m, "portrait solved"), (7m, "vent solved")])
    Story(ago: 2h, room: "study").tell([
      (0m, "START study Team"),
      (10m, "STOP study"),
      (11m, "SKIP study vent"),
      (12m, "SKIP study portrait"),
    ])
    expect pages.report("REPORT study").puzzles.row("vent") == "vent 5:00 - 1 0 0 1 0 0"
  })
}

test "nothing counts from after the team was let out, even in the same stop" {
  with_study(() => {
    Story(ago: 2h, room: "study").tell([
      (0m, "START study Team"),
      (10m, "STOP study"),
      (12m, "HINT study diary Read it"),
      (13m, "SKIP study diary"),
      (11m, "SKIP study door"),
    ])

    page = pages.game("GAME study")
    expect page.puzzles.row("diary") == "diary 0:00 - 10:00 - 0 0 unfinished"
    expect page.hints.rows().is_empty()
  })
}

test "a report's first line writes its counts without commas" {
  set_time_limit(120s)
  with_cellar(() => {
    Story(ago: 300m).tell([(0m, "START cellar Ann"), (200m, "START cellar Bob")])
    for _ in 0..10 {
      expect host(List.filled(100, "START cellar Team\nSTOP cellar").join("\n"))
        .ends_with(" stopped 0:00")
    }

    expect pages.report().summary == "Version 1, 1002 games, 1000 stopped, 2 out-of-time"
  })
}

test "a room with no games has an empty report" {
  with_cellar(() => {
    expect pages.report().puzzles.row("diary") == "diary - - 0 0 0 0 0 0"
    expect host("REPORT cellar 2").starts_with("ERR version")
  })
}

fn tell_three_portraits() {
  Story(ago: 300m)
    .tell([(0m, "START cellar Ann"), (8m, "portrait touch"), (10m, "portrait solved")])
  Story(ago: 200m)
    .tell([(0m, "START cellar Bob"), (14m, "portrait touch"), (20m, "portrait solved")])
  Story(ago: 100m).tell([(0m, "START cellar Cy"), (56m, "portrait touch")])
}

test "a report has the median of the work in its games, which may be a range or have no end" {
  with_cellar(() => {
    tell_three_portraits()
    expect pages.report().puzzles.rows("PUZZLE MEDIAN WORKED")[..2]
      == ["diary 60:00+ -", "portrait 20:00 4:00-6:00"]
    expect host("VOID cellar 2").starts_with("OK")
    expect pages.report().puzzles.row("portrait", "MEDIAN WORKED") == "10:00 2:00"
    expect host("VOID cellar 1").starts_with("OK")
    expect pages.report().puzzles.row("portrait", "MEDIAN WORKED") == "60:00+ 4:00+"
  })
}

test "a game with no touch is in a puzzle's median, and not in its work" {
  with_cellar(() => {
    tell_three_portraits()
    Story(ago: 400m).tell([(0m, "START cellar Di"), (1m, "portrait solved")])
    expect pages.report().puzzles.row("portrait", "MEDIAN WORKED") == "10:00 4:00-6:00"
  })
}

test "a team that was let past needed at least the time that it worked, and a bypass has none" {
  with_study(() => {
    Story(ago: 2h, room: "study").tell([
      (0m, "START study Team"),
      (1m, "vent touch"),
      (2m, "vent solved"),
      (3m, "diary touch"),
      (10m, "SKIP study diary"),
    ])
    expect pages.report("REPORT study").puzzles.rows("PUZZLE MEDIAN WORKED")
      == ["diary 10:00+ 7:00+", "portrait 2:00+ -", "safe - -", "vent - -", "door 58:00+ -"]
  })
}
