// The host's commands.
import tasks
import server/scenarios { wait }
import ../words
import ./pages { standing }
import ./running { cellar, host, prop, restart, send, sign_in, with_cellar }
import ./story { Story }

with scenarios

// ## Starting, stopping and resuming

test "the host starts, stops and resumes a game, and may do so afterward" {
  with_cellar(() => {
    expect host("AGO 20m START cellar The Smiths") == "OK game 1 playing 20:00"
    expect host("AGO 15m STOP cellar") == "OK game 1 stopped 5:00"
    expect host("AGO 10m RESUME cellar") == "OK game 1 playing 15:00"
    expect host("AGO 5m SKIP cellar door") == "OK game 1 let-out 10:00"
    expect host("RESUME cellar").starts_with("ERR over")
    expect host("START cellar The Joneses") == "OK game 2 playing 0:00"
  })
}

test "games never overlap" {
  with_cellar(() => {
    story = Story(ago: 210m)
    expect story.host(30m, "START cellar First") == "OK game 1 out-of-time 60:00"
    expect story.host(60m, "START cellar Second").starts_with("ERR overlap")
    expect story.host(40m, "STOP cellar") == "OK game 1 stopped 10:00"
    expect story.host(60m, "START cellar Second") == "OK game 2 out-of-time 60:00"
    expect story.host(55m, "RESUME cellar") == "OK game 1 stopped 15:00"
    expect story.host(0m, "START cellar Earliest") == "OK game 3 stopped 30:00"
  })
}

test "a stop that's sent along with the next start doesn't stop the new game" {
  with_cellar(() => {
    expect host("AGO 9m START cellar First\nSTOP cellar\nSTART cellar Second").lines()
      == ["OK game 1 playing 9:00", "OK game 1 stopped 9:00", "OK game 2 playing 0:00"]
  })
}

test "when two hosts start a game at once, there's one game" {
  with_cellar(() => {
    for i in 0..2 { sign_in("host-{i}") }
    replies = simulate(only: [], () => tasks.map_index(2, i => send("host-{i}", "START cellar A")))
    expect replies.map(reply => reply.cut(':').0).sorted() == ["ERR overlap", "OK game 1 playing 0"]
  })
}

test "a command that makes no sense is refused" {
  with_cellar(() => {
    expect host("STOP cellar").starts_with("ERR game")
    expect host("{each("STOP attic", "START attic A")}").starts_with("ERR room")
    expect host("START cellar A") == "OK game 1 playing 0:00"
    expect host("SKIP cellar ghost").starts_with("ERR puzzle")
    for line in [
      "START cellar",
      "START cellar \u{1b}[2J",
      "AGO 721h STOP cellar",
      "AGO 5m",
      "STOP",
      "STOP Cellar",
      "REPORT",
      "GAME cellar 0",
      "HINT cellar diary {"x".repeat(501)}",
    ] {
      expect host(line).starts_with("ERR syntax")
    }

    expect host("HINT cellar diary {"x".repeat(500)}").starts_with("OK")
  })
}

test "whatever fails, a stop that was acknowledged still keeps staff out of the game" {
  with_cellar(() => {
    began = Clock.monotonic()
    expect host("AGO 5m START cellar A") == "OK game 1 playing 5:00"
    reply = simulate(() => host("STOP cellar"))

    // A server that's paused reads the stop late, so the clock may have run on until the reply.
    most = (Clock.monotonic() - began + 500ms).seconds()
    stopped =
      List.filled_by(most + 1, late => "OK game 1 stopped {words.clock_text(5m + 1s * late)}")
    expect reply == "" or stopped.has(reply) or reply.starts_with("ERR down")

    wait(20s)
    sign_in("reader")
    expect prop("diary touch a 0s") == "OK a"
    if reply.starts_with("OK") {
      expect pages.game(connection: "reader").puzzles.row("diary", "TOUCHES") == "0"
    }
  })
}

// ## Backdated starts

const shed_1 = "DESIGN shed 60m\nkey\nbox\ndoor needs key\n."
const shed_2 = "DESIGN shed 60m\nkey\nbox\ndoor needs key and box\n."

// Sends both versions of the shed, and then an earlier game, in which Ann left the box alone.
fn tell_shed_game(room_word: Str) {
  expect host(shed_1) == "OK version 1" and host(shed_2) == "OK version 2"
  story = Story(ago: 2h, room: "shed")
  expect story.host(0m, "START {room_word} Ann") == "OK game 1 out-of-time 60:00"
  story.tell([(5m, "key solved"), (10m, "door solved")])
}

test "a game from before its room was changed is judged by the old design" {
  with_cellar(() => {
    tell_shed_game("shed")
    expect pages.game("GAME shed").puzzles.row("door") == "door 5:00 10:00 5:00 - 0 0 solved"
    expect pages.game("GAME shed").heading.row("1").ends_with("Z 1 escaped 10:00 Ann")
    expect pages.report("REPORT shed 1").summary == "Version 1, 1 game, 1 escaped"
    expect pages.report("REPORT shed 1").shortcuts.rows().is_empty()
    expect pages.report("REPORT shed 2").summary == "Version 2, 0 games"
  })
}

test "a version keeps its time when it's sent again, and over a restart" {
  with_cellar(() => {
    for version in 1..=3 {
      expect host("DESIGN hut 20m\ndoor-{version}\n.") == "OK version {version}"
      wait(if version < 3 { 1h } else { 45m }, jumps: 5)
    }

    expect host("DESIGN hut 20m\ndoor-3\n.") == "OK version 3"
    restart()
    wait(15m, jumps: 5)
    for ago in ["AGO 4h", "AGO 150m", "AGO 90m", "AGO 30m", ""] {
      expect host("{ago} START hut Team").starts_with("OK")
    }

    expect pages.games("GAMES hut").rows("VERSION") == ["3", "3", "2", "1", "1"]
  })
}

test "a design that's typed slowly isn't in use until its last line" {
  with_cellar(() => {
    expect host("DESIGN cellar 1h\nhatch") == ""
    wait(1m)
    expect host(".") == "OK version 2"
    expect host("AGO 30s START cellar Ann") == "OK game 1 playing 0:30"
    expect pages.games().rows("VERSION") == ["1"]
  })
}

test "the host can name a game's version" {
  with_cellar(() => {
    tell_shed_game("shed@2")
    expect pages.game("GAME shed").puzzles.row("door")
      == "door - 10:00 - - 0 0 bypassed, without box"
    expect host("START shed@3 Bob").starts_with("ERR version")
    expect host("START attic@1 Bob").starts_with("ERR room")
    for target in ["shed@0", "shed@", "shed@x", "shed@-1", "shed@1@1", "@1"] {
      expect host("START {target} Bob").starts_with("ERR syntax")
    }

    expect host("START shed@{each("1", "01", "+1")} Bob") == "OK game 2 playing 0:00"
    expect pages.games("GAMES shed").rows("GAME VERSION") == ["2 1", "1 2"]
  })
}

test "no other command's room can have a version" {
  with_cellar(() => {
    for word in ["STOP", "RESUME", "SHOW", "GAMES", "GAME", "REPORT"] {
      expect host("{word} cellar@1").starts_with("ERR syntax")
    }

    for line in ["SKIP cellar@1 door", "HINT cellar@1 door Push", "DESIGN cellar@1 1h"] {
      expect host(line).starts_with("ERR syntax")
    }
  })
}

test "a game can't start in a stop that the last team came back from" {
  with_cellar(() => {
    story = Story(ago: 2h)
    story.tell([
      (0m, "START cellar Ann"),
      (5m, each("STOP cellar", "clock reset")),
      (7m, "RESUME cellar"),
      (2m, "diary solved"),
      (10m, "portrait solved"),
      (15m, "clock solved"),
      (20m, "safe solved"),
      (25m, "door solved"),
    ])

    expect story.host(6m, "START cellar Bob").cut(':').0 == "ERR overlap"
    expect pages.games().rows(standing) == ["1 escaped 23:00 Ann"]
    expect host("AGO 14m START cellar Bob") == "OK game 2 playing 14:00"
  })
}

fn tell_resumed_game() -> Story {
  story = Story(ago: 50m)
  story.tell([(0m, "START cellar Ann"), (20m, "STOP cellar")])
  expect story.playing(1, 30m) == story.host(40m, "RESUME cellar")
  story
}

test "a host who resumed for a new team stops the game again, and starts from there" {
  with_cellar(() => {
    story = tell_resumed_game()
    expect story.host(39m, "START cellar Bob").cut(':').0 == "ERR overlap"
    expect story.host(40m + 1s, "STOP cellar") == "OK game 1 stopped 20:01"
    expect story.playing(2, 9m + 58s) == story.host(40m + 2s, "START cellar Bob")
  })
}

test "a resume doesn't stand in a new game's way if the last team had escaped" {
  with_cellar(() => {
    story = tell_resumed_game()
    story.tell([(15m, "door solved")])
    expect story.playing(2, 20m) == story.host(30m, "START cellar Bob")
    expect pages.game("GAME cellar 1").heading.rows(standing) == ["1 escaped 15:00 Ann"]
  })
}

test "a hint from after a backdated start goes to the new game" {
  with_cellar(() => {
    story = Story(ago: 50m)
    story.tell([(0m, "START cellar Ann"), (20m, "STOP cellar"), (45m, "HINT cellar diary Read it")])
    expect story.playing(2, 10m) == story.host(40m, "START cellar Bob")
    expect pages.game("GAME cellar 2").hints.rows() == ["5:00 diary ignored Read it"]
    expect pages.game("GAME cellar 1").hints.rows().is_empty()
  })
}

test "a skip of the exit from after a backdated start lets the new team out" {
  with_cellar(() => {
    story = Story(ago: 50m)
    story.tell([(0m, "START cellar Ann"), (20m, "STOP cellar")])
    expect story.host(30m, "SKIP cellar door") == "OK game 1 let-out 20:00"
    expect story.host(25m, "START cellar Bob") == "OK game 2 let-out 5:00"
    expect pages.games().row("1", standing) == "1 stopped 20:00 Ann"
  })
}

test "a start that's backdated by no time gets the version that was just sent" {
  with_cellar(() => {
    expect host(cellar.replace("diary", "journal")) == "OK version 2"
    expect host("AGO 0s START cellar Ann") == "OK game 1 playing 0:00"
    expect pages.games().rows("VERSION") == ["2"]
    expect host("AGO 0s START cellar Bob").cut(':').0 == "ERR overlap"
  })
}

test "if one host resumes as another backdates a start, a resumed game keeps its time" {
  with_cellar(() => {
    story = Story(ago: 50m)
    story.tell([(0m, "START cellar Ann")])
    expect story.host(20m, "STOP cellar") == "OK game 1 stopped 20:00"
    for i in 0..2 { sign_in("host-{i}") }
    lines = ["AGO 10m RESUME cellar", "AGO 20m START cellar Bob"]
    replies = simulate(only: [], () => tasks.map_index(2, i => send("host-{i}", lines[i])))
    if replies[1].starts_with("ERR overlap") {
      expect replies[0] == "OK game 1 playing 30:00"
    } else {
      expect replies == ["OK game 2 playing 20:00", "OK game 2 playing 20:00"]
    }
  })
}

test "a start that overlaps blames the game before it, which needn't be the room's last" {
  with_cellar(() => {
    story = Story(ago: 300m)
    story.tell([(0m, "START cellar Ann"), (200m, "START cellar Bob")])
    expect story.host(10m, "START cellar Cy")
      == "ERR overlap: the game before it hadn't stopped by then, or was resumed later"
  })
}
