// What GAME and GAMES show.
import server/scenarios
import ./pages { entry_number }
import ./running { cellar, host, prop, restart, with_cellar, with_study }
import ./story { Story }

with scenarios

// ## Reading games

test "a game shows each puzzle's true time, and what a bypass left out" {
  with_study(() => {
    expect host("AGO 30m START study The Smiths") == "OK game 1 playing 30:00"
    for event in [
      "diary solved a 26m", "safe touch a 25m", "safe solved b 20m", "door touch a 19m",
    ] {
      expect prop(event, "study").starts_with("OK")
    }

    expect host("AGO 5m STOP study") == "OK game 1 stopped 25:00"
    expect prop("portrait solved a 1m", "study") == "OK a"
    expect pages.game("GAME study").puzzles.rows() == [
      "diary 0:00 4:00 4:00 - 0 0 solved",
      "portrait 0:00 - 10:00 - 0 0 unfinished",
      "safe - 10:00 - - 1 1 bypassed, without portrait",
      "vent - - - - 0 0 locked",
      "door 10:00 - 15:00 14:00 1 0 unfinished",
    ]
    expect pages.game("GAME study").stretches.rows() == [
      "0:00 4:00 diary, portrait",
      "4:00 10:00 portrait (bottleneck)",
      "10:00 25:00 portrait (not needed), door (bottleneck)",
    ]
  })
}

test "a game shows what came of each hint" {
  with_cellar(() => {
    expect host("AGO 30m START cellar A") == "OK game 1 playing 30:00"
    expect host("AGO 10m HINT cellar diary Page nine") == "OK game 1 playing 30:00"
    expect host("AGO 20m HINT cellar diary Déjà lu?") == "OK game 1 playing 30:00"
    expect prop("diary solved a 8m") == "OK a"
    expect host("HINT cellar ghost Boo").starts_with("ERR puzzle")
    expect host("HINT cellar diary").starts_with("ERR syntax")
    expect pages.game().hints.rows()
      == ["10:00 diary ignored Déjà lu?", "20:00 diary helped Page nine"]
  })
}

test "a game keeps the design that it started with" {
  with_study(() => {
    expect host("AGO 5m START study A") == "OK game 1 playing 5:00"
    expect host("DESIGN study 1m\nhatch\n.") == "OK version 2"
    expect prop("door solved a 1m", "study") == "OK a"
    expect host("START study B") == "OK game 2 playing 0:00"
    expect pages.game("GAME study 1").puzzles.row("door")
      == "door - 4:00 - - 0 0 bypassed, without safe"
    expect pages.game("GAME study 2").puzzles.rows() == ["hatch 0:00 - 0:00 - 0 0 unfinished"]
    expect host("GAME study 3").starts_with("ERR game")
  })
}

test "a prop that sends a renamed puzzle's old name is accepted and logged, and counts for nothing" {
  with_cellar(() => {
    expect host(cellar.replace("diary", "journal")) == "OK version 2"
    Story(ago: 70m).tell([(0m, "START cellar@2 Ann"), (5m, "diary solved"), (10m, "clock solved")])

    puzzles = pages.game().puzzles
    expect puzzles.row("journal", "SPENT OUTCOME") == "10:00 unfinished"
    expect puzzles.row("clock", "OUTCOME") == "bypassed, without journal"
    expect pages.entries() == ["0:00 - START Ann", "5:00 - solved diary", "10:00 - solved clock"]
  })
}

test "games are listed fifty at a time, newest first" {
  with_cellar(() => {
    expect host("GAMES cellar") == "OK 1\nGAME  STARTED  VERSION  STATUS  PLAYED  TEAM"
    for n in 1..=52 {
      expect host("AGO {60 - n}h START cellar Team {n}").starts_with("OK")
    }

    page = pages.games()
    expect page.rows("GAME") == List.filled_by(50, back => "{52 - back}")
    expect page.row("52").ends_with("Z 1 out-of-time 60:00 Team 52")
    expect pages.games("GAMES cellar 2").rows("GAME") == ["2", "1"]
  })
}

test "a hint isn't blamed if its puzzle is skipped before its window ends" {
  with_cellar(() => {
    Story(ago: 50m).tell([
      (0m, "START cellar Ann"),
      (5m, "HINT cellar diary Read it"),
      (6m, "SKIP cellar diary"),
      (10m, "HINT cellar portrait Look up"),
      (11m, "HINT cellar portrait Lift it"),
      (17m, "SKIP cellar portrait"),
      (19m, "HINT cellar door Push"),
      (20m, "SKIP cellar door"),
    ])

    expect pages.game().hints.rows() == [
      "5:00 diary undecided Read it",
      "10:00 portrait followed Look up",
      "11:00 portrait ignored Lift it",
      "19:00 door undecided Push",
    ]
    expect pages.report().hints.rows().has("diary 1 0 1 0 - Read it")
  })
}

// ## How long a team worked

test "a game shows how long the team worked on each puzzle, up to now if it's unfinished" {
  with_cellar(() => {
    story = Story(ago: 49m)
    story.tell([
      (0m, "START cellar Ann"),
      (3m, "diary touch"),
      (4m, "diary touch"),
      (5m, "diary solved"),
      (10m, "portrait solved"),
      (8m, "clock touch"),
      (12m, "clock solved"),
      (30m, "vent touch"),
    ])

    story.wait_until(50m)
    expect pages.game().puzzles.rows("PUZZLE SPENT WORKED") == [
      "diary 5:00 2:00",
      "portrait 10:00 -",
      "clock 7:00 4:00",
      "safe 38:00 -",
      "vent 40:00 20:00",
      "door - -",
    ]
  })
}

test "a stop isn't time worked, and a touch in it starts nothing" {
  with_cellar(() => {
    Story(ago: 50m).tell([
      (0m, "START cellar Ann"),
      (5m, "STOP cellar"),
      (10m, "RESUME cellar"),
      (20m, "SKIP cellar portrait"),
      (2m, "diary touch"),
      (13m, "diary solved"),
      (7m, "portrait touch"),
      (15m, "portrait touch"),
    ])
    expect pages.game().puzzles.rows("PUZZLE SPENT WORKED")[..2]
      == ["diary 8:00 6:00", "portrait 15:00 5:00"]
  })
}

test "the earliest touch starts the work, however late or often it arrives" {
  with_cellar(() => {
    story = Story(ago: 50m)
    story.tell([(0m, "START cellar Ann"), (5m, "diary solved")])
    for (time, worked) in [(6m, "-"), (4m, "1:00"), (1m, "4:00")] {
      story.tell([(time, "diary touch")])
      expect pages.game().puzzles.row("diary", "SPENT WORKED") == "5:00 {worked}"
    }

    story.tell([(1m, "diary touch")])
    expect pages.game().puzzles.row("diary", "SPENT WORKED") == "5:00 4:00"
    restart()
    expect pages.game().puzzles.row("diary", "SPENT WORKED") == "5:00 4:00"
  })
}

test "the work runs on to the next solution once the first is struck" {
  with_cellar(() => {
    Story(ago: 50m).tell([
      (0m, "START cellar Ann"),
      (2m, "diary touch"),
      (5m, "diary solved"),
      (10m, "diary solved"),
    ])
    expect pages.game().puzzles.row("diary", "SPENT WORKED") == "5:00 3:00"
    expect host("STRIKE cellar {entry_number("solved diary")}").starts_with("OK")
    expect pages.game().puzzles.row("diary", "SPENT WORKED") == "10:00 8:00"
  })
}

// ## Puzzles that are no longer needed

// The safe opens the way to the door at 10:00, and the team gets no further.
fn tell_unused_vent() -> Story {
  story = Story(ago: 70m)
  story.tell([
    (0m, "START cellar Ann"),
    (2m, "diary solved"),
    (3m, "portrait solved"),
    (4m, "vent touch"),
    (5m, "clock solved"),
    (10m, "safe solved"),
  ])
  story
}

test "an unused alternative is timed only while it's needed, and hides no bottleneck" {
  with_cellar(() => {
    _ = tell_unused_vent()
    page = pages.game()
    expect page.puzzles.row("vent") == "vent 3:00 - 7:00 6:00 1 0 unfinished"
    expect page.stretches.rows().last() == "10:00 60:00 vent (not needed), door (bottleneck)"
    expect pages.report().puzzles.row("vent", "MEDIAN WORKED") == "7:00+ 6:00+"
    expect pages.report().bottlenecks.rows() == ["door 1 50:00 83%"]
  })
}

test "an alternative that's solved after all keeps its times, and hides no bottleneck" {
  with_cellar(() => {
    story = tell_unused_vent()
    story.tell([(30m, "vent solved")])
    page = pages.game()
    expect page.puzzles.row("vent") == "vent 3:00 30:00 27:00 26:00 1 0 solved"
    expect page.stretches.rows().last_items(2)
      == ["10:00 30:00 vent (not needed), door (bottleneck)", "30:00 60:00 door (bottleneck)"]
    expect pages.report().bottlenecks.rows() == ["door 1 50:00 83%"]
  })
}

test "a touch of a puzzle that's no longer needed tries a hint, and starts no work" {
  with_cellar(() => {
    Story(ago: 70m).tell([
      (0m, "START cellar Ann"),
      (2m, "diary solved"),
      (3m, "portrait solved"),
      (5m, "clock solved"),
      (10m, "safe solved"),
      (15m, "HINT cellar vent Unscrew it"),
      (16m, "vent touch"),
    ])

    page = pages.game()
    expect page.hints.rows() == ["15:00 vent tried Unscrew it"]
    expect page.puzzles.row("vent") == "vent 3:00 - 7:00 - 1 0 unfinished"
  })
}

test "no time is spent on a puzzle that's only solvable once it isn't needed" {
  with_cellar(() => {
    Story(ago: 70m).tell([
      (0m, "START cellar Ann"),
      (2m, "diary solved"),
      (5m, "clock solved"),
      (10m, "safe solved"),
      (15m, "portrait solved"),
      (18m, "vent touch"),
      (20m, "door solved"),
    ])

    page = pages.game()
    expect page.puzzles.row("portrait") == "portrait 0:00 15:00 15:00 - 0 0 solved"
    expect page.puzzles.row("safe") == "safe - 10:00 - - 0 0 bypassed, without portrait"
    expect page.puzzles.row("vent") == "vent 15:00 - 0:00 - 1 0 unfinished"
    expect page.stretches.rows().last_items(3) == [
      "5:00 10:00 portrait (bottleneck)",
      "10:00 15:00 portrait (not needed), door (bottleneck)",
      "15:00 20:00 vent (not needed), door (bottleneck)",
    ]
  })
}

// ## Puzzles that staff left open

// The diary and the door say that they're solved during a stop, and the team then solves the clock.
fn tell_diary_left_open() -> Story {
  story = Story(ago: 50m)
  story.tell([
    (0m, "START cellar Ann"),
    (5m, "STOP cellar"),
    (8m, "RESUME cellar"),
    (6m, "diary solved"),
    (6m, "door solved"),
    (13m, "clock solved"),
  ])
  story
}

// The latest game's rows for the diary and the clock.
fn diary_and_clock() -> List<Text> {
  puzzles = pages.game().puzzles
  [puzzles.row("diary"), puzzles.row("clock")]
}

const skipped_diary: List<Text> = [
  "diary 0:00 5:00 5:00 - 0 0 skipped",
  "clock 5:00 10:00 5:00 - 0 0 solved",
]

const missed_diary: List<Text> = [
  "diary 0:00 - 10:00 - 0 0 unfinished",
  "clock - 10:00 - - 0 0 bypassed, without diary",
]

test "a puzzle that staff open in a stop is skipped, and the next one is no shortcut" {
  with_cellar(() => {
    story = tell_diary_left_open()
    expect diary_and_clock() == skipped_diary
    expect pages.game().puzzles.row("door") == "door - - - - 0 0 locked"
    expect pages.report().shortcuts.rows().is_empty()
    expect pages.entries() == [
      "0:00 - START Ann",
      "5:00 - STOP",
      "5:00 staff solved diary",
      "5:00 staff solved door",
      "5:00 - RESUME",
      "10:00 - solved clock",
    ]

    entry = entry_number("solved diary")
    expect story.playing(1, 47m) == host("STRIKE cellar {entry}")
    expect diary_and_clock() == missed_diary
    expect story.playing(1, 47m) == host("RESTORE cellar {entry}")
    expect diary_and_clock() == skipped_diary
  })
}

test "a puzzle that staff open isn't skipped if they reset it, or the team then solves it" {
  with_cellar(() => {
    story = tell_diary_left_open()
    (time, event, rows) = each<(Duration, Str, List<Text>)>(
      (7m, "diary reset", missed_diary),
      (7m, "portrait reset", skipped_diary),
      (
        11m,
        "diary solved",
        ["diary 0:00 8:00 8:00 - 0 0 solved", "clock 8:00 10:00 2:00 - 0 0 solved"],
      ),
    )
    story.tell([(time, event)])
    expect diary_and_clock() == rows
  })
}

test "a puzzle and its clue that staff left open in one stop are skipped at one moment" {
  with_cellar(() => {
    story = Story(ago: 49m)
    story.tell([
      (0m, "START cellar Ann"),
      (5m, "STOP cellar"),
      (8m, "RESUME cellar"),
      (6m, "clock solved"),
      (7m, "diary solved"),
    ])

    story.wait_until(50m)
    page = pages.game()
    expect page.puzzles.row("diary") == "diary 0:00 5:00 5:00 - 0 0 skipped"
    expect page.puzzles.row("clock") == "clock 5:00 5:00 0:00 - 0 0 skipped"
    expect page.stretches.rows().last() == "5:00 47:00 portrait (bottleneck)"
  })
}
