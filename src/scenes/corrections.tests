// Putting mistakes right.
import tasks
import server/scenarios { set_disk_fault, wait, write_bytes }
import ./pages { entry_number, standing }
import ./running { cellar, host, restart, send, sign_in, with_cellar }
import ./story { Story }

with scenarios

fn tell_ann_and_cy() -> Story {
  story = Story(ago: 200m)
  story.tell([
    (0m, "START cellar Ann"),
    (10m, "STOP cellar"),
    (100m, "START cellar Cy"),
    (110m, "STOP cellar"),
    (120m, "RESUME cellar"),
  ])
  story
}

// ## Games between others

test "a game can start between others, and ends when the next begins" {
  with_cellar(() => {
    story = tell_ann_and_cy()
    expect story.host(5m, "START cellar Bob").starts_with("ERR overlap")
    expect story.host(80m, "START cellar Bob") == "OK game 3 stopped 20:00"
    expect pages.games().rows(standing)
      == ["3 stopped 20:00 Bob", "2 out-of-time 60:00 Cy", "1 stopped 10:00 Ann"]
    expect pages.game().heading.rows(standing) == ["2 out-of-time 60:00 Cy"]
  })
}

// ## Logs

test "a log has each entry's number, time and reading, and says why one doesn't count" {
  with_cellar(() => {
    story = Story(ago: 3h)
    story.tell([
      (0m, "START cellar@1 The Smiths"),
      (10m, "STOP cellar"),
      (12m, "HINT cellar diary Read   it"),
      (13m, "SKIP cellar vent"),
      (15m, "RESUME cellar"),
      (80m, "STOP cellar"),
      (150m, "START cellar Bob"),
    ])
    Story(ago: 181m).tell([(0m, "door solved")])  // It's from before the first game.
    story.tell([
      (5m, "diary touch"),
      (11m, "diary solved"),
      (20m, "diary solved"),
      (81m, "safe solved"),
      (82m, "safe reset"),
      (151m, "clock solved"),
    ])
    expect pages.entries("LOG cellar 1") == [
      "0:00 - START The Smiths",
      "10:00 - STOP",
      "10:00 staff solved diary",
      "10:00 - HINT diary Read it",
      "10:00 - SKIP vent",
      "10:00 - RESUME",
      "15:00 - solved diary",
      "60:00 over STOP",
      "60:00 over solved safe",
      "60:00 over reset safe",
    ]

    started = pages.game().heading.row("2", "STARTED")
    page = pages.log()
    expect page.rows("ENTRY") == ["7", "14"]
    expect page.row("7") == "7 {started} 0:00 - START Bob"
    expect page.row("14").ends_with("Z 1:00 - solved clock")
  })
}

test "a log that can't be shown is refused" {
  with_cellar(() => {
    expect host("LOG cellar").starts_with("ERR game")
    Story(ago: 5m).tell([(0m, "START cellar Ann")])
    expect host("LOG attic").starts_with("ERR room")
    expect host("LOG cellar 2").starts_with("ERR game")
    for line in ["LOG", "LOG cellar 0", "LOG cellar 1 1", "LOG cellar@1", "AGO 1m LOG cellar"] {
      expect host(line).starts_with("ERR syntax")
    }
  })
}

// ## Strikes

test "striking a stray reset gives back the rest of the game, and restoring it undoes that" {
  with_cellar(() => {
    story = Story(ago: 50m)
    story.tell([
      (0m, "START cellar Ann"),
      (5m, "diary solved"),
      (6m, "clock reset"),
      (10m, "portrait solved"),
      (11m, "safe touch"),
    ])
    first_log = host("LOG cellar")
    expect pages.entries() == [
      "0:00 - START Ann",
      "5:00 - solved diary",
      "6:00 - reset clock",
      "6:00 staff solved portrait",
    ]

    reset = entry_number("reset clock")
    for _ in 0..2 {
      expect story.playing(1, 50m) == host("STRIKE cellar {reset}")
    }

    for round in 0..3 {
      if round == 1 { story.tell([(6m, "clock reset")]) }
      if round == 2 { restart() }
      expect pages.entries()[2..] == ["6:00 struck reset clock", "10:00 - solved portrait"]
      puzzles = pages.game().puzzles
      expect puzzles.row("portrait") == "portrait 0:00 10:00 10:00 - 0 0 solved"
      expect puzzles.row("safe") == "safe - - - - 1 1 locked"
    }

    for _ in 0..2 {
      expect host("RESTORE cellar {reset}") == "OK game 1 stopped 6:00"
    }

    expect host("LOG cellar") == first_log
  })
}

test "a misfired exit and a hint that was sent twice can be struck" {
  with_cellar(() => {
    story = Story(ago: 50m)
    story.tell([(0m, "START cellar Ann"), (2m, "door solved"), (5m, "diary solved")])
    expect pages.entries()[1..] == ["2:00 - solved door", "2:00 over solved diary"]
    expect story.host(3m, "HINT cellar diary Read it").starts_with("ERR over")

    door = entry_number("solved door")
    expect story.playing(1, 50m) == host("STRIKE cellar {door}")
    expect pages.report().shortcuts.rows().is_empty()

    for _ in 0..2 { story.tell([(3m, "HINT cellar diary Read it")]) }

    expect pages.report().hints.rows() == ["diary 2 1 0 1 1 followed Read it"]
    expect host("STRIKE cellar {entry_number("HINT diary Read it")}").starts_with("OK")
    expect pages.report().hints.rows() == ["diary 1 1 0 0 - Read it"]
  })
}

test "only an entry of that room can be struck or restored" {
  with_cellar(() => {
    expect host("DESIGN shed 60m\ndoor\n.") == "OK version 1"

    // The touch has the number 3.
    Story(ago: 5m).tell([(0m, "START cellar Ann"), (0m, "START shed Bob"), (1m, "diary touch")])

    word = each("STRIKE", "RESTORE")
    for entry in [entry_number("START Bob", "LOG shed"), "3", "4"] {
      expect host("{word} cellar {entry}").starts_with("ERR entry")
    }

    expect host("{word} attic 1").starts_with("ERR room")
    for rest in ["", "cellar", "cellar 0", "cellar x", "cellar 1 1", "cellar@1 1"] {
      expect host("{word} {rest}").starts_with("ERR syntax")
    }

    expect host("AGO 1m {word} cellar 1").starts_with("ERR syntax")
  })
}

test "a false start never took place once it's struck" {
  with_cellar(() => {
    story = Story(ago: 50m)
    story.tell([
      (0m, "START cellar Ann"),
      (10m, "STOP cellar"),
      (12m, "START cellar Oops"),
      (20m, "HINT cellar diary Read it"),
      (22m, "diary solved"),
    ])
    oops = entry_number("START Oops")
    expect host("STRIKE cellar {oops}") == "OK game 1 stopped 10:00"
    expect story.playing(1, 47m) == story.host(13m, "RESUME cellar")

    page = pages.game()
    expect page.heading.rows("GAME STATUS") == ["1 playing"]
    expect page.puzzles.row("diary") == "diary 0:00 19:00 19:00 - 0 0 solved"
    expect page.hints.rows() == ["17:00 diary helped Read it"]
    expect pages.games().rows(standing)[0] == "2 struck 0:00 Oops"
    expect pages.games("GAME cellar 2").rows(standing) == ["2 struck 0:00 Oops"]
    expect host("GAME cellar 2").starts_with("OK 2\n")
    expect pages.entries("LOG cellar 2") == ["0:00 struck START Oops"]
    expect pages.report().summary == "Version 1, 1 game, 1 playing, and 1 left out"

    expect story.playing(2, 38m) == host("RESTORE cellar {oops}")
    expect pages.game("GAME cellar 1").heading.rows(standing) == ["1 stopped 10:00 Ann"]
    expect pages.game("GAME cellar 1").hints.rows().is_empty()
  })
}

test "a late start is struck and sent again, though another game has begun since" {
  with_cellar(() => {
    story = Story(ago: 180m)
    story.tell([
      (5m, "START cellar Ann"),
      (150m, "START cellar Bob"),
      (3m, "diary solved"),
      (30m, "door solved"),
    ])
    expect host("STRIKE cellar {entry_number("START Ann", "LOG cellar 1")}") == "OK"
    expect story.host(0m, "START cellar Ann") == "OK game 3 escaped 30:00"
    expect pages.entries("LOG cellar 3")
      == ["0:00 - START Ann", "3:00 - solved diary", "5:00 struck START Ann", "30:00 - solved door"]
    expect pages.games().rows("GAME") == ["3", "2", "1"]
    expect pages.game().heading.rows("GAME STATUS") == ["2 playing"]
    expect pages.entries() == ["0:00 - START Bob"]
    expect story.playing(2, 30m) == host("HINT cellar diary Read it")
  })
}

test "a resume that falls to the game before is struck while a start is mended" {
  with_cellar(() => {
    story = tell_ann_and_cy()
    (late_start, resume) = (entry_number("START Cy"), entry_number("RESUME"))
    expect host("STRIKE cellar {late_start}") == "OK game 1 out-of-time 60:00"
    expect story.host(95m, "START cellar Cy").starts_with("ERR overlap")
    expect host("STRIKE cellar {resume}") == "OK game 1 stopped 10:00"
    expect story.host(95m, "START cellar Cy") == "OK game 3 stopped 15:00"
    expect host("RESTORE cellar {resume}") == "OK game 3 out-of-time 60:00"
    expect host("RESTORE cellar {late_start}") == "OK game 2 out-of-time 60:00"
    expect pages.game("GAME cellar 3").heading.rows(standing) == ["3 stopped 5:00 Cy"]
  })
}

test "a struck start's resume and escape fall to the game before, until it's restored" {
  with_cellar(() => {
    Story(ago: 200m).tell([
      (0m, "START cellar Ann"),
      (5m, "STOP cellar"),
      (100m, "START cellar Bob"),
      (110m, "STOP cellar"),
      (111m, "RESUME cellar"),
      (140m, "door solved"),
    ])

    entry = entry_number("START Bob")
    expect host("STRIKE cellar {entry}") == "OK game 1 escaped 34:00"
    expect host("RESTORE cellar {entry}") == "OK game 2 escaped 39:00"
    expect pages.games().row("1", standing) == "1 stopped 5:00 Ann"
  })
}

test "a room whose only start is struck has no game" {
  with_cellar(() => {
    Story(ago: 5m).tell([(0m, "START cellar Ann")])
    expect host("STRIKE cellar {entry_number("START Ann")}") == "OK"
    for line in ["GAME cellar", "LOG cellar", "STOP cellar", "VOID cellar 1", "UNVOID cellar 1"] {
      expect host(line).starts_with("ERR game")
    }

    expect pages.entries("LOG cellar 1") == ["0:00 struck START Ann"]
    expect pages.report().summary == "Version 1, 0 games, and 1 left out"
  })
}

// ## Void games

test "a void game is left out of the report, and is otherwise like any other" {
  with_cellar(() => {
    story = tell_ann_and_cy()
    (report, log) = (host("REPORT cellar"), host("LOG cellar"))
    for _ in 0..2 { expect host("VOID cellar 2") == "OK game 2 void 60:00" }
    expect pages.games().rows(standing) == ["2 void 60:00 Cy", "1 stopped 10:00 Ann"]
    expect pages.game().heading.rows(standing) == ["2 void 60:00 Cy"]
    expect pages.game().puzzles.row("diary") == "diary 0:00 - 60:00 - 0 0 unfinished"
    expect host("LOG cellar") == log
    expect pages.report().summary == "Version 1, 1 game, 1 stopped, and 1 left out"
    expect story.host(115m, "START cellar Bob").starts_with("ERR overlap")
    expect host("RESUME cellar").starts_with("ERR over:")
    expect host("STOP cellar") == "OK game 2 void 60:00"

    for _ in 0..2 {
      expect host("UNVOID cellar 2") == "OK game 2 out-of-time 60:00"
    }

    expect host("REPORT cellar") == report
  })
}

test "a void game that's struck is left out once, and is still void when it's restored" {
  with_cellar(() => {
    Story(ago: 2h).tell([(0m, "START cellar Staff")])
    entry = entry_number("START Staff")
    expect host("DESIGN cellar 1h\nhatch\n.") == "OK version 2"
    expect host("VOID cellar 1") == "OK game 1 void 60:00"
    expect host("STRIKE cellar {entry}") == "OK"
    expect pages.games().rows(standing) == ["1 struck 0:00 Staff"]
    expect pages.games().rows("VERSION") == ["1"]
    expect pages.report("REPORT cellar 1").summary == "Version 1, 0 games, and 1 left out"
    expect pages.report("REPORT cellar 2").summary == "Version 2, 0 games"
    expect host("RESTORE cellar {entry}") == "OK game 1 void 60:00"
  })
}

test "only a game of that room can be voided or put back" {
  with_cellar(() => {
    Story(ago: 5m).tell([(0m, "START cellar Ann")])
    word = each("VOID", "UNVOID")
    expect host("{word} cellar 2").starts_with("ERR game")
    expect host("{word} attic 1").starts_with("ERR room")
    for rest in ["", "cellar", "cellar 0", "cellar x", "cellar 1 1", "cellar@1 1"] {
      expect host("{word} {rest}").starts_with("ERR syntax")
    }

    expect host("AGO 1m {word} cellar 1").starts_with("ERR syntax")
  })
}

// ## Faults and races

// Ann's game stands one way before the last correction, and another way after it.
fn expect_correction_kept(corrections: [Str], before: Str, after: Str) {
  with_cellar(() => {
    Story(ago: 3h).tell([(0m, "START cellar Ann"), (10m, "STOP cellar")])

    last = corrections[corrections.size - 1]
    for line in corrections[..corrections.size - 1] { expect host(line).starts_with("OK") }
    reply = simulate(() => host(last))
    expect reply == "OK game 1 {after}" or reply == "" or reply.starts_with("ERR down")

    wait(20s)
    restart()
    games = pages.games().rows(standing)
    expect games == ["1 {after} Ann"]
      or (games == ["1 {before} Ann"] and not reply.starts_with("OK"))
  })
}

test "whatever fails, a strike that was acknowledged is kept" {
  expect_correction_kept(["STRIKE cellar 2"], "stopped 10:00", "out-of-time 60:00")
}

test "whatever fails, a restored start that was acknowledged is kept" {
  expect_correction_kept(["STRIKE cellar 1", "RESTORE cellar 1"], "struck 0:00", "stopped 10:00")
}

test "whatever fails, a void that was acknowledged is kept" {
  expect_correction_kept(["VOID cellar 1"], "stopped 10:00", "void 10:00")
}

test "whatever fails, an unvoid that was acknowledged is kept" {
  expect_correction_kept(["VOID cellar 1", "UNVOID cellar 1"], "void 10:00", "stopped 10:00")
}

test "a repeated correction isn't acknowledged while the first is on its way to the disk" {
  with_cellar(() => {
    Story(ago: 2h).tell([(0m, "START cellar Ann")])
    expect host("VOID cellar 1").starts_with("OK")
    sign_in("other")
    set_disk_fault(:slow(5s))
    line = each("STRIKE cellar 1\n", "UNVOID cellar 1\n")
    for name in ["host", "other"] { expect write_bytes(name, line, 1s).bytes().is_empty() }
    for name in ["host", "other"] { expect write_bytes(name, "", 20s).bytes().starts_with("OK") }
  })
}

test "if one host restores a resume as another starts a game, the resume is in just one game" {
  with_cellar(() => {
    Story(ago: 3h).tell([(0m, "START cellar Ann"), (10m, "STOP cellar"), (100m, "RESUME cellar")])
    expect host("STRIKE cellar 3") == "OK game 1 stopped 10:00"
    for i in 0..2 { sign_in("host-{i}") }
    lines = ["RESTORE cellar 3", "AGO 100m START cellar Bob"]
    replies = simulate(only: [], () => tasks.map_index(2, i => send("host-{i}", lines[i])))
    if replies[1].starts_with("ERR overlap") {
      expect replies[0] == "OK game 1 out-of-time 60:00"
      expect pages.games().rows(standing) == ["1 out-of-time 60:00 Ann"]
    } else {
      expect replies == ["OK game 2 out-of-time 60:00", "OK game 2 out-of-time 60:00"]
      expect pages.games().rows(standing) == ["2 out-of-time 60:00 Bob", "1 stopped 10:00 Ann"]
    }
  })
}

test "a void that races its game's start comes either before it or after it" {
  with_cellar(() => {
    for i in 0..2 { sign_in("host-{i}") }
    lines = ["VOID cellar 1", "START cellar Staff"]
    replies = simulate(only: [], () => tasks.map_index(2, i => send("host-{i}", lines[i])))
    expect replies[1] == "OK game 1 playing 0:00"
    status = if replies[0].starts_with("ERR game") { "playing" } else { "void" }
    expect status == "playing" or replies[0] == "OK game 1 void 0:00"
    expect pages.games().rows("GAME STATUS") == ["1 {status}"]
  })
}
