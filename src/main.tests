// These tests run the real main on a simulated network, disk and clock.
import tasks
import server/scenarios {
  checkpoint, close, move_clock, power_loss, send_sigterm, set_disk_fault, start, udp_connect_to,
  wait, write_bytes,
}
import ./scenes/pages { entry_number, standing }
import ./scenes/running {
  cellar, datagram, host, key, prop, restart, send, sign_in, token, with_cellar, with_room,
  with_study,
}
import ./scenes/story { Story }
import ./words

with scenarios

// ## The console

test "nothing runs without a token" {
  with_cellar(() => {
    first_line = each("AUTH wrong", "AUTH ", "SHOW cellar")
    reply = write_bytes("stranger", "{first_line}\nSHOW cellar\n", 1s)
    expect reply.bytes() == "ERR token\n" and reply.is_closed()
  })
}

test "a prop's key isn't a console's token" {
  with_cellar(() => {
    reply = write_bytes("stranger", "AUTH {key}\nSHOW cellar\n", 1s)
    expect reply.bytes() == "ERR token\n" and reply.is_closed()
  })
}

test "a line that isn't a command closes the connection" {
  with_cellar(() => {
    line = each<List<u8>>(copy "HELLO".bytes, [0xff])
    reply = write_bytes("host", concat([line, "\nSHOW cellar\n"]), 1s)
    expect reply.bytes() == "ERR unknown: that isn't a command\n" and reply.is_closed()
  })
}

test "a line can have 4,096 bytes, and a longer one closes the connection" {
  with_cellar(() => {
    expect host("\n \n{"SHOW cellar".pad_end(4_096)}") == "OK 8\n{cellar}"
    reply = write_bytes("host", "{"SHOW cellar".pad_end(4_097)}\n", 1s)
    expect reply.bytes() == "ERR syntax: the line is too long\n" and reply.is_closed()
  })
}

test "a console may be silent for a day, and no longer" {
  with_cellar(() => {
    wait(23h + 59m, jumps: 10)
    expect host("SHOW cellar") == "OK 8\n{cellar}"
    wait(24h + 1m, jumps: 10)
    expect write_bytes("host", "", 1s).is_closed()
  })
}

test "a shutdown doesn't wait for an idle console" {
  with_cellar(() => {
    since = checkpoint()
    send_sigterm()
    expect since.exit_codes() == [0] and checkpoint().at - since.at < 1000
  })
}

// ## Designs

test "each new design is a version, and all of them survive a power failure" {
  with_cellar(() => {
    expect host(cellar) == "OK version 1"
    expect host("DESIGN cellar 45m\n# Much easier.\n\ndoor  # The exit.\n.") == "OK version 2"

    power_loss()
    start([])
    sign_in("designer")
    expect send("designer", "SHOW cellar") == "OK 3\nDESIGN cellar 45m 5m\ndoor\n."
    expect send("designer", "SHOW cellar 1") == "OK 8\n{cellar}"
    expect send("designer", "SHOW cellar 3").starts_with("ERR version")
    expect send("designer", "SHOW attic").starts_with("ERR room")
  })
}

test "a faulty design changes nothing" {
  with_cellar(() => {
    expect host("DESIGN cellar 1h\ndoor needs key\nkey\n.")
      == "ERR design: puzzle 1: a puzzle can only need puzzles from earlier lines"
    expect host("DESIGN cellar 1h\n{List.filled_by(150, i => "p{i}").join("\n")}\n.")
      == "ERR design: puzzle 101: a room can have at most 100 puzzles"
    expect host("DESIGN cellar {each("0m", "25h", "60")}").starts_with("ERR syntax")
    expect host("SHOW cellar") == "OK 8\n{cellar}"
  })
}

// ## The host

test "the host starts, stops and resumes a game, and may do so afterward" {
  with_cellar(() => {
    expect host("AGO 20m START cellar The Smiths") == "OK game 1 playing 20:00"
    expect host("AGO 15m STOP cellar") == "OK game 1 stopped 5:00"
    expect host("AGO 10m RESUME cellar") == "OK game 1 playing 15:00"
    expect host("AGO 5m SKIP cellar door") == "OK game 1 let-out 10:00"
    expect host("RESUME cellar").starts_with("ERR over")
    expect host("START cellar The Joneses") == "OK game 2 playing 0:00"
  })
}

test "games never overlap" {
  with_cellar(() => {
    story = Story(ago: 210m)
    expect story.host(30m, "START cellar First") == "OK game 1 out-of-time 60:00"
    expect story.host(60m, "START cellar Second").starts_with("ERR overlap")
    expect story.host(40m, "STOP cellar") == "OK game 1 stopped 10:00"
    expect story.host(60m, "START cellar Second") == "OK game 2 out-of-time 60:00"
    expect story.host(55m, "RESUME cellar") == "OK game 1 stopped 15:00"
    expect story.host(0m, "START cellar Earliest") == "OK game 3 stopped 30:00"
  })
}

test "a stop that's sent along with the next start doesn't stop the new game" {
  with_cellar(() => {
    expect host("AGO 9m START cellar First\nSTOP cellar\nSTART cellar Second").lines()
      == ["OK game 1 playing 9:00", "OK game 1 stopped 9:00", "OK game 2 playing 0:00"]
  })
}

test "when two hosts start a game at once, there's one game" {
  with_cellar(() => {
    for i in 0..2 { sign_in("host-{i}") }
    replies = simulate(only: [], () => tasks.map_index(2, i => send("host-{i}", "START cellar A")))
    expect replies.map(reply => reply.cut(':').0).sorted() == ["ERR overlap", "OK game 1 playing 0"]
  })
}

test "a command that makes no sense is refused" {
  with_cellar(() => {
    expect host("STOP cellar").starts_with("ERR game")
    expect host("{each("STOP attic", "START attic A")}").starts_with("ERR room")
    expect host("START cellar A") == "OK game 1 playing 0:00"
    expect host("SKIP cellar ghost").starts_with("ERR puzzle")
    for line in [
      "START cellar",
      "START cellar \u{1b}[2J",
      "AGO 721h STOP cellar",
      "AGO 5m",
      "STOP",
      "STOP Cellar",
      "REPORT",
      "GAME cellar 0",
      "HINT cellar diary {"x".repeat(501)}",
    ] {
      expect host(line).starts_with("ERR syntax")
    }

    expect host("HINT cellar diary {"x".repeat(500)}").starts_with("OK")
  })
}

test "setting the machine's clock back doesn't disturb a game, even if it's stopped over a restart" {
  with_cellar(() => {
    expect host("START cellar A") == "OK game 1 playing 0:00"
    move_clock(-1h)
    wait(20s)
    expect host("STOP cellar") == "OK game 1 stopped 0:20"

    power_loss()
    start([])
    sign_in("back")
    expect send("back", "RESUME cellar") == "OK game 1 playing 0:20"
  })
}

// ## Props

test "an event counts from when it happened, and not from when it arrived" {
  with_cellar(() => {
    expect prop("door solved a 10m") == "OK a"
    expect host("AGO 30m START cellar A") == "OK game 1 escaped 20:00"
  })
}

test "a reset stops the game, even if it arrives after what staff did next" {
  with_cellar(() => {
    expect host("AGO 30m START cellar A") == "OK game 1 playing 30:00"
    expect prop("door solved a 10m") == "OK a"
    expect prop("safe reset a 11m") == "OK a"
    expect host("RESUME cellar") == "OK game 1 playing 19:00"
  })
}

test "a late copy of a reset doesn't stop the next game" {
  with_cellar(() => {
    expect prop("safe reset a 0s") == "OK a"
    expect host("START cellar A") == "OK game 1 playing 0:00"
    wait(20s)
    expect prop("safe reset a 0s") == "OK a"
    wait(20s)
    expect host("STOP cellar") == "OK game 1 stopped 0:40"
  })
}

test "a prop is told if it uses an id again for another event" {
  with_cellar(() => {
    expect prop("safe touch a 5m") == "OK a"
    expect prop(each("safe solved a 5m", "safe touch a 0s")) == "ERR a reused"
  })
}

test "a bad datagram is refused, or ignored if it isn't an event" {
  with_cellar(() => {
    expect host("START cellar A") == "OK game 1 playing 0:00"
    expect datagram("prop", "{token} cellar door solved a 0s") == "ERR a key"
    expect datagram("prop", "{key} attic door solved a 0s") == "ERR a room"
    expect prop("ghost reset a 0s") == "ERR a puzzle"
    for event in [
      "door opened a 0s", "door solved a -1s", "door solved a 721h", "DOOR solved a 0s",
    ] {
      expect prop(event) == "ERR a syntax"
    }

    expect datagram("prop", "ERR a key") == "" and prop("door solved ? 0s") == ""
    expect host("STOP cellar").starts_with("OK game 1 stopped")
  })
}

test "a datagram can have 512 bytes, and a longer one is ignored" {
  with_cellar(() => {
    expect host("AGO 5m START cellar A") == "OK game 1 playing 5:00"

    // `send` adds a newline.
    expect datagram("prop", "{key} cellar diary touch a 0s".pad_end(511)) == "OK a"
    expect datagram("prop", "{key} cellar diary touch b 0s".pad_end(512)) == ""
    expect pages.game().puzzles.row("diary", "TOUCHES") == "1"
  })
}

test "without the key, a reply tells nothing of the key, the rooms or the events" {
  with_cellar(() => {
    expect host("AGO 5m START cellar A") == "OK game 1 playing 5:00"
    expect prop("diary touch a 0s") == "OK a"
    guess = each(key[..15], "{key}0", key.upper_ascii())
    for event in [
      "cellar diary touch a 0s",
      "cellar diary solved a 0s",
      "cellar portrait reset a 0s",
      "cellar ghost touch a 0s",
      "attic diary touch a 0s",
      "cellar diary opened a 0s",
    ] {
      expect datagram("stranger", "{guess} {event}") == "ERR a key"
    }

    expect pages.games().row("1", "STATUS") == "playing"
  })
}

test "an event that can't be saved gets no reply, so the prop sends it again" {
  with_cellar(() => {
    expect host("AGO 5m START cellar A") == "OK game 1 playing 5:00"
    set_disk_fault(:full)
    expect prop("door solved a 0s") == ""

    set_disk_fault(:ok)
    wait(20s)  // The store takes writes again once it has set its reserve aside.
    expect prop("door solved a 30s") == "OK a"
    expect host("STOP cellar") == "OK game 1 escaped 5:00"
  })
}

// ## The props' key

test "the server doesn't start with a key of several words, and doesn't show it" {
  with_cellar(() => {
    send_sigterm()
    since = checkpoint()
    start(["PROP_KEY=open sesame please"])
    expect since.exit_codes() == [2] and since.output() == ""
    expect since.was_logged("PROP_KEY") and not since.was_logged("sesame")

    start(["PROP_KEY=open-sesame-please"])
    expect datagram("prop", "open-sesame-please cellar diary touch a 0s") == "OK a"
  })
}

// The server either refuses the key, or answers the shortest datagram that has it.
fn expect_usable_or_refused(prop_key: Str) {
  with_room("DESIGN r 1h\np\n.", () => {
    send_sigterm()
    since = checkpoint()
    start(["PROP_KEY={prop_key}"])
    if since.exit_codes() == [2] { return }

    udp_connect_to("prop", 8091)
    expect write_bytes("prop", "{prop_key} r p touch a 0s", 1s).bytes() == "OK a\n"
  })
}

test "whatever character is in its key, a server that starts can be reached by a prop" {
  expect_usable_or_refused("open{Char(u8(each(1..128)))}sesame")
}

test "however long its key is, a server that starts can be reached by a prop" {
  expect_usable_or_refused(each("k", "é").repeat(each(1, 248, 249, 497, 498, 4_096)))
}

// ## Reading games

test "a game shows each puzzle's true time, and what a bypass left out" {
  with_study(() => {
    expect host("AGO 30m START study The Smiths") == "OK game 1 playing 30:00"
    for event in [
      "diary solved a 26m", "safe touch a 25m", "safe solved b 20m", "door touch a 19m",
    ] {
      expect prop(event, "study").starts_with("OK")
    }

    expect host("AGO 5m STOP study") == "OK game 1 stopped 25:00"
    expect prop("portrait solved a 1m", "study") == "OK a"
    expect pages.game("GAME study").puzzles.rows() == [
      "diary 0:00 4:00 4:00 - 0 0 solved",
      "portrait 0:00 - 10:00 - 0 0 unfinished",
      "safe - 10:00 - - 1 1 bypassed, without portrait",
      "vent - - - - 0 0 locked",
      "door 10:00 - 15:00 14:00 1 0 unfinished",
    ]
    expect pages.game("GAME study").stretches.rows() == [
      "0:00 4:00 diary, portrait",
      "4:00 10:00 portrait (bottleneck)",
      "10:00 25:00 portrait (not needed), door (bottleneck)",
    ]
  })
}

test "a game shows what came of each hint" {
  with_cellar(() => {
    expect host("AGO 30m START cellar A") == "OK game 1 playing 30:00"
    expect host("AGO 10m HINT cellar diary Page nine") == "OK game 1 playing 30:00"
    expect host("AGO 20m HINT cellar diary Déjà lu?") == "OK game 1 playing 30:00"
    expect prop("diary solved a 8m") == "OK a"
    expect host("HINT cellar ghost Boo").starts_with("ERR puzzle")
    expect host("HINT cellar diary").starts_with("ERR syntax")
    expect pages.game().hints.rows()
      == ["10:00 diary ignored Déjà lu?", "20:00 diary helped Page nine"]
  })
}

test "a game keeps the design that it started with" {
  with_study(() => {
    expect host("AGO 5m START study A") == "OK game 1 playing 5:00"
    expect host("DESIGN study 1m\nhatch\n.") == "OK version 2"
    expect prop("door solved a 1m", "study") == "OK a"
    expect host("START study B") == "OK game 2 playing 0:00"
    expect pages.game("GAME study 1").puzzles.row("door")
      == "door - 4:00 - - 0 0 bypassed, without safe"
    expect pages.game("GAME study 2").puzzles.rows() == ["hatch 0:00 - 0:00 - 0 0 unfinished"]
    expect host("GAME study 3").starts_with("ERR game")
  })
}

test "games are listed fifty at a time, newest first" {
  with_cellar(() => {
    expect host("GAMES cellar") == "OK 1\nGAME  STARTED  VERSION  STATUS  PLAYED  TEAM"
    for n in 1..=52 {
      expect host("AGO {60 - n}h START cellar Team {n}").starts_with("OK")
    }

    page = pages.games()
    expect page.rows("GAME") == List.filled_by(50, back => "{52 - back}")
    expect page.row("52").ends_with("Z 1 out-of-time 60:00 Team 52")
    expect pages.games("GAMES cellar 2").rows("GAME") == ["2", "1"]
  })
}

test "copies of a datagram that arrive together count once" {
  with_cellar(() => {
    expect host("AGO 5m START cellar A") == "OK game 1 playing 5:00"
    replies = simulate(only: [], () => {
      tasks.map_index(3, i => prop("diary touch a 1s", socket: "prop-{i}"))
    })

    expect replies == ["OK a", "OK a", "OK a"]
      and pages.game().puzzles.row("diary", "TOUCHES") == "1"
  })
}

test "a copy isn't acknowledged while the first is still on its way to the disk" {
  with_cellar(() => {
    set_disk_fault(:slow(5s))
    udp_connect_to("prop", 8091)
    for age in ["0s", "1s"] {
      expect write_bytes("prop", "{key} cellar diary touch a {age}", 1s).bytes().is_empty()
    }

    expect write_bytes("prop", "", 20s).bytes() == "OK a\n"
  })
}

// This runs many times, with a crash, a power loss or a bad disk at each write and sync in turn.
test "whatever fails, an acknowledged event is kept, and a repeated one counts once" {
  with_cellar(() => {
    expect host("AGO 5m START cellar A") == "OK game 1 playing 5:00"
    sent_at = Clock.monotonic()
    reply = simulate(() => prop("diary touch a 0s"))

    sign_in("reader")
    if reply == "OK a" {
      expect pages.game(connection: "reader").puzzles.row("diary", "TOUCHES") == "1"
    }

    wait(20s)
    age = Clock.monotonic() - sent_at
    expect prop("diary touch a {age.ms()}ms", socket: "again") == "OK a"
    expect pages.game(connection: "reader").puzzles.row("diary", "TOUCHES") == "1"
  })
}

test "whatever fails, a stop that was acknowledged still keeps staff out of the game" {
  with_cellar(() => {
    began = Clock.monotonic()
    expect host("AGO 5m START cellar A") == "OK game 1 playing 5:00"
    reply = simulate(() => host("STOP cellar"))

    // A server that's paused reads the stop late, so the clock may have run on until the reply.
    most = (Clock.monotonic() - began + 500ms).seconds()
    stopped =
      List.filled_by(most + 1, late => "OK game 1 stopped {words.clock_text(5m + 1s * late)}")
    expect reply == "" or stopped.has(reply) or reply.starts_with("ERR down")

    wait(20s)
    sign_in("reader")
    expect prop("diary touch a 0s") == "OK a"
    if reply.starts_with("OK") {
      expect pages.game(connection: "reader").puzzles.row("diary", "TOUCHES") == "0"
    }
  })
}

// ## Backdated starts

const shed_1 = "DESIGN shed 60m\nkey\nbox\ndoor needs key\n."
const shed_2 = "DESIGN shed 60m\nkey\nbox\ndoor needs key and box\n."

// Sends both versions of the shed, and then an earlier game, in which Ann left the box alone.
fn tell_shed_game(room_word: Str) {
  expect host(shed_1) == "OK version 1" and host(shed_2) == "OK version 2"
  story = Story(ago: 2h, room: "shed")
  expect story.host(0m, "START {room_word} Ann") == "OK game 1 out-of-time 60:00"
  story.tell([(5m, "key solved"), (10m, "door solved")])
}

test "a game from before its room was changed is judged by the old design" {
  with_cellar(() => {
    tell_shed_game("shed")
    expect pages.game("GAME shed").puzzles.row("door") == "door 5:00 10:00 5:00 - 0 0 solved"
    expect pages.game("GAME shed").heading.row("1").ends_with("Z 1 escaped 10:00 Ann")
    expect pages.report("REPORT shed 1").summary == "Version 1, 1 game, 1 escaped"
    expect pages.report("REPORT shed 1").shortcuts.rows().is_empty()
    expect pages.report("REPORT shed 2").summary == "Version 2, 0 games"
  })
}

test "a version keeps its time when it's sent again, and over a restart" {
  with_cellar(() => {
    for version in 1..=3 {
      expect host("DESIGN hut 20m\ndoor-{version}\n.") == "OK version {version}"
      wait(if version < 3 { 1h } else { 45m }, jumps: 5)
    }

    expect host("DESIGN hut 20m\ndoor-3\n.") == "OK version 3"
    restart()
    wait(15m, jumps: 5)
    for ago in ["AGO 4h", "AGO 150m", "AGO 90m", "AGO 30m", ""] {
      expect host("{ago} START hut Team").starts_with("OK")
    }

    expect pages.games("GAMES hut").rows("VERSION") == ["3", "3", "2", "1", "1"]
  })
}

test "a design that's typed slowly isn't in use until its last line" {
  with_cellar(() => {
    expect host("DESIGN cellar 1h\nhatch") == ""
    wait(1m)
    expect host(".") == "OK version 2"
    expect host("AGO 30s START cellar Ann") == "OK game 1 playing 0:30"
    expect pages.games().rows("VERSION") == ["1"]
  })
}

test "a game from after a design gets it, even if the machine's clock was set back in between" {
  with_cellar(() => {
    expect host("DESIGN cellar 1h\nhatch\n.") == "OK version 2"
    move_clock(-1h)
    restart()
    wait(20s)
    expect host("{each("", "AGO 10s")} START cellar Ann").starts_with("OK")
    expect pages.games().rows("VERSION") == ["2"]
  })
}

test "the host can name a game's version" {
  with_cellar(() => {
    tell_shed_game("shed@2")
    expect pages.game("GAME shed").puzzles.row("door")
      == "door - 10:00 - - 0 0 bypassed, without box"
    expect host("START shed@3 Bob").starts_with("ERR version")
    expect host("START attic@1 Bob").starts_with("ERR room")
    for target in ["shed@0", "shed@", "shed@x", "shed@-1", "shed@1@1", "@1"] {
      expect host("START {target} Bob").starts_with("ERR syntax")
    }

    expect host("START shed@{each("1", "01", "+1")} Bob") == "OK game 2 playing 0:00"
    expect pages.games("GAMES shed").rows("GAME VERSION") == ["2 1", "1 2"]
  })
}

test "no other command's room can have a version" {
  with_cellar(() => {
    for word in ["STOP", "RESUME", "SHOW", "GAMES", "GAME", "REPORT"] {
      expect host("{word} cellar@1").starts_with("ERR syntax")
    }

    for line in ["SKIP cellar@1 door", "HINT cellar@1 door Push", "DESIGN cellar@1 1h"] {
      expect host(line).starts_with("ERR syntax")
    }
  })
}

test "a game can't start in a stop that the last team came back from" {
  with_cellar(() => {
    story = Story(ago: 2h)
    story.tell([
      (0m, "START cellar Ann"),
      (5m, each("STOP cellar", "clock reset")),
      (7m, "RESUME cellar"),
      (2m, "diary solved"),
      (10m, "portrait solved"),
      (15m, "clock solved"),
      (20m, "safe solved"),
      (25m, "door solved"),
    ])

    expect story.host(6m, "START cellar Bob").cut(':').0 == "ERR overlap"
    expect pages.games().rows(standing) == ["1 escaped 23:00 Ann"]
    expect host("AGO 14m START cellar Bob") == "OK game 2 playing 14:00"
  })
}

fn tell_resumed_game() -> Story {
  story = Story(ago: 50m)
  story.tell([(0m, "START cellar Ann"), (20m, "STOP cellar")])
  expect story.playing(1, 30m) == story.host(40m, "RESUME cellar")
  story
}

test "a host who resumed for a new team stops the game again, and starts from there" {
  with_cellar(() => {
    story = tell_resumed_game()
    expect story.host(39m, "START cellar Bob").cut(':').0 == "ERR overlap"
    expect story.host(40m + 1s, "STOP cellar") == "OK game 1 stopped 20:01"
    expect story.playing(2, 9m + 58s) == story.host(40m + 2s, "START cellar Bob")
  })
}

test "a resume doesn't stand in a new game's way if the last team had escaped" {
  with_cellar(() => {
    story = tell_resumed_game()
    story.tell([(15m, "door solved")])
    expect story.playing(2, 20m) == story.host(30m, "START cellar Bob")
    expect pages.game("GAME cellar 1").heading.rows(standing) == ["1 escaped 15:00 Ann"]
  })
}

test "a hint from after a backdated start goes to the new game" {
  with_cellar(() => {
    story = Story(ago: 50m)
    story.tell([(0m, "START cellar Ann"), (20m, "STOP cellar"), (45m, "HINT cellar diary Read it")])
    expect story.playing(2, 10m) == story.host(40m, "START cellar Bob")
    expect pages.game("GAME cellar 2").hints.rows() == ["5:00 diary ignored Read it"]
    expect pages.game("GAME cellar 1").hints.rows().is_empty()
  })
}

test "if one host resumes as another backdates a start, a resumed game keeps its time" {
  with_cellar(() => {
    story = Story(ago: 50m)
    story.tell([(0m, "START cellar Ann")])
    expect story.host(20m, "STOP cellar") == "OK game 1 stopped 20:00"
    for i in 0..2 { sign_in("host-{i}") }
    lines = ["AGO 10m RESUME cellar", "AGO 20m START cellar Bob"]
    replies = simulate(only: [], () => tasks.map_index(2, i => send("host-{i}", lines[i])))
    if replies[1].starts_with("ERR overlap") {
      expect replies[0] == "OK game 1 playing 30:00"
    } else {
      expect replies == ["OK game 2 playing 20:00", "OK game 2 playing 20:00"]
    }
  })
}

// ## Putting mistakes right

fn tell_ann_and_cy() -> Story {
  story = Story(ago: 200m)
  story.tell([
    (0m, "START cellar Ann"),
    (10m, "STOP cellar"),
    (100m, "START cellar Cy"),
    (110m, "STOP cellar"),
    (120m, "RESUME cellar"),
  ])
  story
}

test "a game can start between others, and ends when the next begins" {
  with_cellar(() => {
    story = tell_ann_and_cy()
    expect story.host(5m, "START cellar Bob").starts_with("ERR overlap")
    expect story.host(80m, "START cellar Bob") == "OK game 3 stopped 20:00"
    expect pages.games().rows(standing)
      == ["3 stopped 20:00 Bob", "2 out-of-time 60:00 Cy", "1 stopped 10:00 Ann"]
    expect pages.game().heading.rows(standing) == ["2 out-of-time 60:00 Cy"]
  })
}

test "a start that overlaps blames the game before it, which needn't be the room's last" {
  with_cellar(() => {
    story = Story(ago: 300m)
    story.tell([(0m, "START cellar Ann"), (200m, "START cellar Bob")])
    expect story.host(10m, "START cellar Cy")
      == "ERR overlap: the game before it hadn't stopped by then, or was resumed later"
  })
}

test "a log has each entry's number, time and reading, and says why one doesn't count" {
  with_cellar(() => {
    story = Story(ago: 3h)
    story.tell([
      (0m, "START cellar@1 The Smiths"),
      (10m, "STOP cellar"),
      (12m, "HINT cellar diary Read   it"),
      (13m, "SKIP cellar vent"),
      (15m, "RESUME cellar"),
      (80m, "STOP cellar"),
      (150m, "START cellar Bob"),
    ])
    Story(ago: 181m).tell([(0m, "door solved")])  // It's from before the first game.
    story.tell([
      (5m, "diary touch"),
      (11m, "diary solved"),
      (20m, "diary solved"),
      (81m, "safe solved"),
      (82m, "safe reset"),
      (151m, "clock solved"),
    ])
    expect pages.entries("LOG cellar 1") == [
      "0:00 - START The Smiths",
      "10:00 - STOP",
      "10:00 staff solved diary",
      "10:00 - HINT diary Read it",
      "10:00 - SKIP vent",
      "10:00 - RESUME",
      "15:00 - solved diary",
      "60:00 over STOP",
      "60:00 over solved safe",
      "60:00 over reset safe",
    ]

    started = pages.game().heading.row("2", "STARTED")
    page = pages.log()
    expect page.rows("ENTRY") == ["7", "14"]
    expect page.row("7") == "7 {started} 0:00 - START Bob"
    expect page.row("14").ends_with("Z 1:00 - solved clock")
  })
}

test "a log that can't be shown is refused" {
  with_cellar(() => {
    expect host("LOG cellar").starts_with("ERR game")
    Story(ago: 5m).tell([(0m, "START cellar Ann")])
    expect host("LOG attic").starts_with("ERR room")
    expect host("LOG cellar 2").starts_with("ERR game")
    for line in ["LOG", "LOG cellar 0", "LOG cellar 1 1", "LOG cellar@1", "AGO 1m LOG cellar"] {
      expect host(line).starts_with("ERR syntax")
    }
  })
}

test "striking a stray reset gives back the rest of the game, and restoring it undoes that" {
  with_cellar(() => {
    story = Story(ago: 50m)
    story.tell([
      (0m, "START cellar Ann"),
      (5m, "diary solved"),
      (6m, "clock reset"),
      (10m, "portrait solved"),
      (11m, "safe touch"),
    ])
    first_log = host("LOG cellar")
    expect pages.entries() == [
      "0:00 - START Ann",
      "5:00 - solved diary",
      "6:00 - reset clock",
      "6:00 staff solved portrait",
    ]

    reset = entry_number("reset clock")
    for _ in 0..2 {
      expect story.playing(1, 50m) == host("STRIKE cellar {reset}")
    }

    for round in 0..3 {
      if round == 1 { story.tell([(6m, "clock reset")]) }
      if round == 2 { restart() }
      expect pages.entries()[2..] == ["6:00 struck reset clock", "10:00 - solved portrait"]
      puzzles = pages.game().puzzles
      expect puzzles.row("portrait") == "portrait 0:00 10:00 10:00 - 0 0 solved"
      expect puzzles.row("safe") == "safe - - - - 1 1 locked"
    }

    for _ in 0..2 {
      expect host("RESTORE cellar {reset}") == "OK game 1 stopped 6:00"
    }

    expect host("LOG cellar") == first_log
  })
}

test "a misfired exit and a hint that was sent twice can be struck" {
  with_cellar(() => {
    story = Story(ago: 50m)
    story.tell([(0m, "START cellar Ann"), (2m, "door solved"), (5m, "diary solved")])
    expect pages.entries()[1..] == ["2:00 - solved door", "2:00 over solved diary"]
    expect story.host(3m, "HINT cellar diary Read it").starts_with("ERR over")

    door = entry_number("solved door")
    expect story.playing(1, 50m) == host("STRIKE cellar {door}")
    expect pages.report().shortcuts.rows().is_empty()

    for _ in 0..2 { story.tell([(3m, "HINT cellar diary Read it")]) }

    expect pages.report().hints.rows() == ["diary 2 1 0 1 1 followed Read it"]
    expect host("STRIKE cellar {entry_number("HINT diary Read it")}").starts_with("OK")
    expect pages.report().hints.rows() == ["diary 1 1 0 0 - Read it"]
  })
}

test "only an entry of that room can be struck or restored" {
  with_cellar(() => {
    expect host(shed_1) == "OK version 1"

    // The touch has the number 3.
    Story(ago: 5m).tell([(0m, "START cellar Ann"), (0m, "START shed Bob"), (1m, "diary touch")])

    word = each("STRIKE", "RESTORE")
    for entry in [entry_number("START Bob", "LOG shed"), "3", "4"] {
      expect host("{word} cellar {entry}").starts_with("ERR entry")
    }

    expect host("{word} attic 1").starts_with("ERR room")
    for rest in ["", "cellar", "cellar 0", "cellar x", "cellar 1 1", "cellar@1 1"] {
      expect host("{word} {rest}").starts_with("ERR syntax")
    }

    expect host("AGO 1m {word} cellar 1").starts_with("ERR syntax")
  })
}

test "a false start never took place once it's struck" {
  with_cellar(() => {
    story = Story(ago: 50m)
    story.tell([
      (0m, "START cellar Ann"),
      (10m, "STOP cellar"),
      (12m, "START cellar Oops"),
      (20m, "HINT cellar diary Read it"),
      (22m, "diary solved"),
    ])
    oops = entry_number("START Oops")
    expect host("STRIKE cellar {oops}") == "OK game 1 stopped 10:00"
    expect story.playing(1, 47m) == story.host(13m, "RESUME cellar")

    page = pages.game()
    expect page.heading.rows("GAME STATUS") == ["1 playing"]
    expect page.puzzles.row("diary") == "diary 0:00 19:00 19:00 - 0 0 solved"
    expect page.hints.rows() == ["17:00 diary helped Read it"]
    expect pages.games().rows(standing)[0] == "2 struck 0:00 Oops"
    expect pages.games("GAME cellar 2").rows(standing) == ["2 struck 0:00 Oops"]
    expect host("GAME cellar 2").starts_with("OK 2\n")
    expect pages.entries("LOG cellar 2") == ["0:00 struck START Oops"]
    expect pages.report().summary == "Version 1, 1 game, 1 playing, and 1 left out"

    expect story.playing(2, 38m) == host("RESTORE cellar {oops}")
    expect pages.game("GAME cellar 1").heading.rows(standing) == ["1 stopped 10:00 Ann"]
    expect pages.game("GAME cellar 1").hints.rows().is_empty()
  })
}

test "a late start is struck and sent again, though another game has begun since" {
  with_cellar(() => {
    story = Story(ago: 180m)
    story.tell([
      (5m, "START cellar Ann"),
      (150m, "START cellar Bob"),
      (3m, "diary solved"),
      (30m, "door solved"),
    ])
    expect host("STRIKE cellar {entry_number("START Ann", "LOG cellar 1")}") == "OK"
    expect story.host(0m, "START cellar Ann") == "OK game 3 escaped 30:00"
    expect pages.entries("LOG cellar 3")
      == ["0:00 - START Ann", "3:00 - solved diary", "5:00 struck START Ann", "30:00 - solved door"]
    expect pages.games().rows("GAME") == ["3", "2", "1"]
    expect pages.game().heading.rows("GAME STATUS") == ["2 playing"]
    expect pages.entries() == ["0:00 - START Bob"]
    expect story.playing(2, 30m) == host("HINT cellar diary Read it")
  })
}

test "a resume that falls to the game before is struck while a start is mended" {
  with_cellar(() => {
    story = tell_ann_and_cy()
    (late_start, resume) = (entry_number("START Cy"), entry_number("RESUME"))
    expect host("STRIKE cellar {late_start}") == "OK game 1 out-of-time 60:00"
    expect story.host(95m, "START cellar Cy").starts_with("ERR overlap")
    expect host("STRIKE cellar {resume}") == "OK game 1 stopped 10:00"
    expect story.host(95m, "START cellar Cy") == "OK game 3 stopped 15:00"
    expect host("RESTORE cellar {resume}") == "OK game 3 out-of-time 60:00"
    expect host("RESTORE cellar {late_start}") == "OK game 2 out-of-time 60:00"
    expect pages.game("GAME cellar 3").heading.rows(standing) == ["3 stopped 5:00 Cy"]
  })
}

test "a room whose only start is struck has no game" {
  with_cellar(() => {
    Story(ago: 5m).tell([(0m, "START cellar Ann")])
    expect host("STRIKE cellar {entry_number("START Ann")}") == "OK"
    for line in ["GAME cellar", "LOG cellar", "STOP cellar", "VOID cellar 1", "UNVOID cellar 1"] {
      expect host(line).starts_with("ERR game")
    }

    expect pages.entries("LOG cellar 1") == ["0:00 struck START Ann"]
    expect pages.report().summary == "Version 1, 0 games, and 1 left out"
  })
}

test "a void game is left out of the report, and is otherwise like any other" {
  with_cellar(() => {
    story = tell_ann_and_cy()
    (report, log) = (host("REPORT cellar"), host("LOG cellar"))
    for _ in 0..2 { expect host("VOID cellar 2") == "OK game 2 void 60:00" }
    expect pages.games().rows(standing) == ["2 void 60:00 Cy", "1 stopped 10:00 Ann"]
    expect pages.game().heading.rows(standing) == ["2 void 60:00 Cy"]
    expect pages.game().puzzles.row("diary") == "diary 0:00 - 60:00 - 0 0 unfinished"
    expect host("LOG cellar") == log
    expect pages.report().summary == "Version 1, 1 game, 1 stopped, and 1 left out"
    expect story.host(115m, "START cellar Bob").starts_with("ERR overlap")
    expect host("RESUME cellar").starts_with("ERR over:")
    expect host("STOP cellar") == "OK game 2 void 60:00"

    for _ in 0..2 {
      expect host("UNVOID cellar 2") == "OK game 2 out-of-time 60:00"
    }

    expect host("REPORT cellar") == report
  })
}

test "a void game that's struck is left out once, and is still void when it's restored" {
  with_cellar(() => {
    Story(ago: 2h).tell([(0m, "START cellar Staff")])
    entry = entry_number("START Staff")
    expect host("DESIGN cellar 1h\nhatch\n.") == "OK version 2"
    expect host("VOID cellar 1") == "OK game 1 void 60:00"
    expect host("STRIKE cellar {entry}") == "OK"
    expect pages.games().rows(standing) == ["1 struck 0:00 Staff"]
    expect pages.games().rows("VERSION") == ["1"]
    expect pages.report("REPORT cellar 1").summary == "Version 1, 0 games, and 1 left out"
    expect pages.report("REPORT cellar 2").summary == "Version 2, 0 games"
    expect host("RESTORE cellar {entry}") == "OK game 1 void 60:00"
  })
}

test "only a game of that room can be voided or put back" {
  with_cellar(() => {
    Story(ago: 5m).tell([(0m, "START cellar Ann")])
    word = each("VOID", "UNVOID")
    expect host("{word} cellar 2").starts_with("ERR game")
    expect host("{word} attic 1").starts_with("ERR room")
    for rest in ["", "cellar", "cellar 0", "cellar x", "cellar 1 1", "cellar@1 1"] {
      expect host("{word} {rest}").starts_with("ERR syntax")
    }

    expect host("AGO 1m {word} cellar 1").starts_with("ERR syntax")
  })
}

// Ann's game stands one way before the last correction, and another way after it.
fn expect_correction_kept(corrections: [Str], before: Str, after: Str) {
  with_cellar(() => {
    Story(ago: 3h).tell([(0m, "START cellar Ann"), (10m, "STOP cellar")])

    last = corrections[corrections.size - 1]
    for line in corrections[..corrections.size - 1] { expect host(line).starts_with("OK") }
    reply = simulate(() => host(last))
    expect reply == "OK game 1 {after}" or reply == "" or reply.starts_with("ERR down")

    wait(20s)
    restart()
    games = pages.games().rows(standing)
    expect games == ["1 {after} Ann"]
      or (games == ["1 {before} Ann"] and not reply.starts_with("OK"))
  })
}

test "whatever fails, a strike that was acknowledged is kept" {
  expect_correction_kept(["STRIKE cellar 2"], "stopped 10:00", "out-of-time 60:00")
}

test "whatever fails, a restored start that was acknowledged is kept" {
  expect_correction_kept(["STRIKE cellar 1", "RESTORE cellar 1"], "struck 0:00", "stopped 10:00")
}

test "whatever fails, a void that was acknowledged is kept" {
  expect_correction_kept(["VOID cellar 1"], "stopped 10:00", "void 10:00")
}

test "whatever fails, an unvoid that was acknowledged is kept" {
  expect_correction_kept(["VOID cellar 1", "UNVOID cellar 1"], "void 10:00", "stopped 10:00")
}

test "a repeated correction isn't acknowledged while the first is on its way to the disk" {
  with_cellar(() => {
    Story(ago: 2h).tell([(0m, "START cellar Ann")])
    expect host("VOID cellar 1").starts_with("OK")
    sign_in("other")
    set_disk_fault(:slow(5s))
    line = each("STRIKE cellar 1\n", "UNVOID cellar 1\n")
    for name in ["host", "other"] { expect write_bytes(name, line, 1s).bytes().is_empty() }
    for name in ["host", "other"] { expect write_bytes(name, "", 20s).bytes().starts_with("OK") }
  })
}

test "if one host restores a resume as another starts a game, the resume is in just one game" {
  with_cellar(() => {
    Story(ago: 3h).tell([(0m, "START cellar Ann"), (10m, "STOP cellar"), (100m, "RESUME cellar")])
    expect host("STRIKE cellar 3") == "OK game 1 stopped 10:00"
    for i in 0..2 { sign_in("host-{i}") }
    lines = ["RESTORE cellar 3", "AGO 100m START cellar Bob"]
    replies = simulate(only: [], () => tasks.map_index(2, i => send("host-{i}", lines[i])))
    if replies[1].starts_with("ERR overlap") {
      expect replies[0] == "OK game 1 out-of-time 60:00"
      expect pages.games().rows(standing) == ["1 out-of-time 60:00 Ann"]
    } else {
      expect replies == ["OK game 2 out-of-time 60:00", "OK game 2 out-of-time 60:00"]
      expect pages.games().rows(standing) == ["2 out-of-time 60:00 Bob", "1 stopped 10:00 Ann"]
    }
  })
}

test "a void that races its game's start comes either before it or after it" {
  with_cellar(() => {
    for i in 0..2 { sign_in("host-{i}") }
    lines = ["VOID cellar 1", "START cellar Staff"]
    replies = simulate(only: [], () => tasks.map_index(2, i => send("host-{i}", lines[i])))
    expect replies[1] == "OK game 1 playing 0:00"
    status = if replies[0].starts_with("ERR game") { "playing" } else { "void" }
    expect status == "playing" or replies[0] == "OK game 1 void 0:00"
    expect pages.games().rows("GAME STATUS") == ["1 {status}"]
  })
}

// ## Reports

test "a report adds up the games of one version" {
  with_study(() => {
    Story(ago: 6h, room: "study").tell([
      (0m, "START study Team"),
      (2m, "diary solved"),
      (4m, "HINT study portrait Look up"),
      (10m, "HINT study portrait Behind the frame"),
      (12m, "portrait solved"),
      (20m, "safe solved"),
      (30m, "door solved"),
      (35m, "vent solved"),
    ])
    Story(ago: 4h, room: "study").tell([
      (0m, "START study Team"),
      (4m, "diary solved"),
      (5m, "HINT study portrait Look up"),
      (6m, "portrait touch"),
      (7m, "safe touch"),
      (24m, "safe solved"),
      (50m, "door reset"),
      (51m, "portrait solved"),
    ])
    Story(ago: 2h, room: "study").tell([
      (0m, "START study Team"),
      (6m, "diary solved"),
      (36m, "SKIP study portrait"),
      (40m, "vent solved"),
      (58m, "HINT study door Push"),
    ])
    expect host("DESIGN study 1h\nhatch\n.") == "OK version 2"
    expect host("START study Later") == "OK game 4 playing 0:00"

    page = pages.report("REPORT study 1")
    expect page.summary == "Version 1, 3 games, 1 stopped, 1 escaped, 1 out-of-time"
    expect page.puzzles.rows() == [
      "diary 4:00 - 3 0 0 0 0 0",
      "portrait 24:00+ 18:00+ 1 0 1 1 0 0",
      "safe 4:00-8:00 - 1 1 1 0 0 1",
      "vent 4:00 - 1 0 1 0 1 0",
      "door 20:00+ - 1 0 2 0 0 0",
    ]
    expect page.shortcuts.rows() == ["safe 1 portrait"]
    expect page.bottlenecks.rows() == ["portrait 3 20:00 43%", "door 3 18:40 40%"]
    expect page.hints.rows() == [
      "portrait 2 0 0 2 1 ignored, 1 tried Look up",
      "portrait 1 1 0 0 - Behind the frame",
      "door 1 0 1 0 - Push",
    ]
    expect pages.report("REPORT study").summary == "Version 2, 1 game, 1 playing"
  })
}

test "a report has the worst first, and a range for a median that isn't known" {
  with_study(() => {
    Story(ago: 6h, room: "study").tell([
      (0m, "START study Team"),
      (1m, "HINT study diary Read it"),
      (2m, "vent solved"),
      (3m, "diary solved"),
      (8m, "portrait solved"),
      (9m, "door solved"),
    ])
    Story(ago: 4h, room: "study").tell([
      (0m, "START study Team"),
      (1m, "HINT study door Push hard"),
      (2m, "safe solved"),
      (4m, "SKIP study diary"),
      (20m, "door solved"),
    ])
    Story(ago: 2h, room: "study").tell([
      (0m, "START study Team"),
      (1m, "HINT study door Push   hard"),
      (2m, "safe solved"),
      (10m, "diary solved"),
      (12m, "door solved"),
    ])

    page = pages.report("REPORT study")
    expect page.puzzles.row("diary") == "diary 4:00-10:00 - 2 0 0 1 0 0"
    expect page.shortcuts.rows() == ["safe 2 diary and portrait", "vent 1 portrait"]
    expect page.hints.rows() == ["door 2 0 0 2 2 early Push hard", "diary 1 1 0 0 - Read it"]
    expect pages.game("GAME study 2").puzzles.row("diary") == "diary 0:00 4:00 4:00 - 0 0 skipped"
  })
}

test "the bottleneck that cost the most time comes first" {
  with_study(() => {
    expect host("DESIGN study 10m\nkey\ndoor needs key\n.") == "OK version 2"
    wait(3h, jumps: 5)
    Story(ago: 2h, room: "study").tell([(0m, "START study Team"), (3m, "key solved")])
    expect pages.report("REPORT study").bottlenecks.rows() == ["door 1 7:00 70%", "key 1 3:00 30%"]
  })
}

test "what the host does during a stop keeps its order, though the clock stands still" {
  with_study(() => {
    Story(ago: 2h, room: "study").tell([
      (0m, "START study Team"),
      (10m, "STOP study"),
      (11m, "HINT study diary Try it again"),
      (12m, "HINT study safe Turn it left"),
      (13m, "SKIP study diary"),
      (14m, "SKIP study vent"),
      (15m, "SKIP study portrait"),
      (16m, "HINT study portrait Never mind that"),
      (20m, "RESUME study"),
    ])

    expect pages.game("GAME study").hints.rows() == [
      "10:00 diary undecided Try it again",
      "10:00 safe early Turn it left",
      "10:00 portrait late Never mind that",
    ]
  })
}

test "a puzzle that's skipped before its clue, in one stop, isn't in the median" {
  with_study(() => {
    Story(ago: 4h, room: "study")
      .tell([(0m, "START study Team"), (2m, "portrait solved"), (7m, "vent solved")])
    Story(ago: 2h, room: "study").tell([
      (0m, "START study Team"),
      (10m, "STOP study"),
      (11m, "SKIP study vent"),
      (12m, "SKIP study portrait"),
    ])
    expect pages.report("REPORT study").puzzles.row("vent") == "vent 5:00 - 1 0 0 1 0 0"
  })
}

test "nothing counts from after the team was let out, even in the same stop" {
  with_study(() => {
    Story(ago: 2h, room: "study").tell([
      (0m, "START study Team"),
      (10m, "STOP study"),
      (12m, "HINT study diary Read it"),
      (13m, "SKIP study diary"),
      (11m, "SKIP study door"),
    ])

    page = pages.game("GAME study")
    expect page.puzzles.row("diary") == "diary 0:00 - 10:00 - 0 0 unfinished"
    expect page.hints.rows().is_empty()
  })
}

test "a report's first line writes its counts without commas" {
  set_time_limit(120s)
  with_cellar(() => {
    Story(ago: 300m).tell([(0m, "START cellar Ann"), (200m, "START cellar Bob")])
    for _ in 0..10 {
      expect host(List.filled(100, "START cellar Team\nSTOP cellar").join("\n"))
        .ends_with(" stopped 0:00")
    }

    expect pages.report().summary == "Version 1, 1002 games, 1000 stopped, 2 out-of-time"
  })
}

test "a room with no games has an empty report" {
  with_cellar(() => {
    expect pages.report().puzzles.row("diary") == "diary - - 0 0 0 0 0 0"
    expect host("REPORT cellar 2").starts_with("ERR version")
  })
}

// ## How long a team worked

test "a game shows how long the team worked on each puzzle, up to now if it's unfinished" {
  with_cellar(() => {
    story = Story(ago: 49m)
    story.tell([
      (0m, "START cellar Ann"),
      (3m, "diary touch"),
      (4m, "diary touch"),
      (5m, "diary solved"),
      (10m, "portrait solved"),
      (8m, "clock touch"),
      (12m, "clock solved"),
      (30m, "vent touch"),
    ])

    story.wait_until(50m)
    expect pages.game().puzzles.rows("PUZZLE SPENT WORKED") == [
      "diary 5:00 2:00",
      "portrait 10:00 -",
      "clock 7:00 4:00",
      "safe 38:00 -",
      "vent 40:00 20:00",
      "door - -",
    ]
  })
}

test "a stop isn't time worked, and a touch in it starts nothing" {
  with_cellar(() => {
    Story(ago: 50m).tell([
      (0m, "START cellar Ann"),
      (5m, "STOP cellar"),
      (10m, "RESUME cellar"),
      (20m, "SKIP cellar portrait"),
      (2m, "diary touch"),
      (13m, "diary solved"),
      (7m, "portrait touch"),
      (15m, "portrait touch"),
    ])
    expect pages.game().puzzles.rows("PUZZLE SPENT WORKED")[..2]
      == ["diary 8:00 6:00", "portrait 15:00 5:00"]
  })
}

test "the earliest touch starts the work, however late or often it arrives" {
  with_cellar(() => {
    story = Story(ago: 50m)
    story.tell([(0m, "START cellar Ann"), (5m, "diary solved")])
    for (time, worked) in [(6m, "-"), (4m, "1:00"), (1m, "4:00")] {
      story.tell([(time, "diary touch")])
      expect pages.game().puzzles.row("diary", "SPENT WORKED") == "5:00 {worked}"
    }

    story.tell([(1m, "diary touch")])
    expect pages.game().puzzles.row("diary", "SPENT WORKED") == "5:00 4:00"
    restart()
    expect pages.game().puzzles.row("diary", "SPENT WORKED") == "5:00 4:00"
  })
}

test "the work runs on to the next solution once the first is struck" {
  with_cellar(() => {
    Story(ago: 50m).tell([
      (0m, "START cellar Ann"),
      (2m, "diary touch"),
      (5m, "diary solved"),
      (10m, "diary solved"),
    ])
    expect pages.game().puzzles.row("diary", "SPENT WORKED") == "5:00 3:00"
    expect host("STRIKE cellar {entry_number("solved diary")}").starts_with("OK")
    expect pages.game().puzzles.row("diary", "SPENT WORKED") == "10:00 8:00"
  })
}

fn tell_three_portraits() {
  Story(ago: 300m)
    .tell([(0m, "START cellar Ann"), (8m, "portrait touch"), (10m, "portrait solved")])
  Story(ago: 200m)
    .tell([(0m, "START cellar Bob"), (14m, "portrait touch"), (20m, "portrait solved")])
  Story(ago: 100m).tell([(0m, "START cellar Cy"), (56m, "portrait touch")])
}

test "a report has the median of the work in its games, which may be a range or have no end" {
  with_cellar(() => {
    tell_three_portraits()
    expect pages.report().puzzles.rows("PUZZLE MEDIAN WORKED")[..2]
      == ["diary 60:00+ -", "portrait 20:00 4:00-6:00"]
    expect host("VOID cellar 2").starts_with("OK")
    expect pages.report().puzzles.row("portrait", "MEDIAN WORKED") == "10:00 2:00"
    expect host("VOID cellar 1").starts_with("OK")
    expect pages.report().puzzles.row("portrait", "MEDIAN WORKED") == "60:00+ 4:00+"
  })
}

test "a game with no touch is in a puzzle's median, and not in its work" {
  with_cellar(() => {
    tell_three_portraits()
    Story(ago: 400m).tell([(0m, "START cellar Di"), (1m, "portrait solved")])
    expect pages.report().puzzles.row("portrait", "MEDIAN WORKED") == "10:00 4:00-6:00"
  })
}

test "a team that was let past needed at least the time that it worked, and a bypass has none" {
  with_study(() => {
    Story(ago: 2h, room: "study").tell([
      (0m, "START study Team"),
      (1m, "vent touch"),
      (2m, "vent solved"),
      (3m, "diary touch"),
      (10m, "SKIP study diary"),
    ])
    expect pages.report("REPORT study").puzzles.rows("PUZZLE MEDIAN WORKED")
      == ["diary 10:00+ 7:00+", "portrait 2:00+ -", "safe - -", "vent - -", "door 58:00+ -"]
  })
}

// ## Puzzles that are no longer needed

// The safe opens the way to the door at 10:00, and the team gets no further.
fn tell_unused_vent() -> Story {
  story = Story(ago: 70m)
  story.tell([
    (0m, "START cellar Ann"),
    (2m, "diary solved"),
    (3m, "portrait solved"),
    (4m, "vent touch"),
    (5m, "clock solved"),
    (10m, "safe solved"),
  ])
  story
}

test "an unused alternative is timed only while it's needed, and hides no bottleneck" {
  with_cellar(() => {
    _ = tell_unused_vent()
    page = pages.game()
    expect page.puzzles.row("vent") == "vent 3:00 - 7:00 6:00 1 0 unfinished"
    expect page.stretches.rows().last() == "10:00 60:00 vent (not needed), door (bottleneck)"
    expect pages.report().puzzles.row("vent", "MEDIAN WORKED") == "7:00+ 6:00+"
    expect pages.report().bottlenecks.rows() == ["door 1 50:00 83%"]
  })
}

test "an alternative that's solved after all keeps its times, and hides no bottleneck" {
  with_cellar(() => {
    story = tell_unused_vent()
    story.tell([(30m, "vent solved")])
    page = pages.game()
    expect page.puzzles.row("vent") == "vent 3:00 30:00 27:00 26:00 1 0 solved"
    expect page.stretches.rows().last_items(2)
      == ["10:00 30:00 vent (not needed), door (bottleneck)", "30:00 60:00 door (bottleneck)"]
    expect pages.report().bottlenecks.rows() == ["door 1 50:00 83%"]
  })
}

test "no time is spent on a puzzle that's only solvable once it isn't needed" {
  with_cellar(() => {
    Story(ago: 70m).tell([
      (0m, "START cellar Ann"),
      (2m, "diary solved"),
      (5m, "clock solved"),
      (10m, "safe solved"),
      (15m, "portrait solved"),
      (18m, "vent touch"),
      (20m, "door solved"),
    ])

    page = pages.game()
    expect page.puzzles.row("portrait") == "portrait 0:00 15:00 15:00 - 0 0 solved"
    expect page.puzzles.row("safe") == "safe - 10:00 - - 0 0 bypassed, without portrait"
    expect page.puzzles.row("vent") == "vent 15:00 - 0:00 - 1 0 unfinished"
    expect page.stretches.rows().last_items(3) == [
      "5:00 10:00 portrait (bottleneck)",
      "10:00 15:00 portrait (not needed), door (bottleneck)",
      "15:00 20:00 vent (not needed), door (bottleneck)",
    ]
  })
}

// ## Locks that staff free

// The diary and the door say that they're solved during a stop, and the team then solves the clock.
fn tell_freed_diary() -> Story {
  story = Story(ago: 50m)
  story.tell([
    (0m, "START cellar Ann"),
    (5m, "STOP cellar"),
    (8m, "RESUME cellar"),
    (6m, "diary solved"),
    (6m, "door solved"),
    (13m, "clock solved"),
  ])
  story
}

// The latest game's rows for the diary and the clock.
fn diary_and_clock() -> List<Text> {
  puzzles = pages.game().puzzles
  [puzzles.row("diary"), puzzles.row("clock")]
}

const freed_diary: List<Text> = [
  "diary 0:00 5:00 5:00 - 0 0 skipped",
  "clock 5:00 10:00 5:00 - 0 0 solved",
]

const missed_diary: List<Text> = [
  "diary 0:00 - 10:00 - 0 0 unfinished",
  "clock - 10:00 - - 0 0 bypassed, without diary",
]

test "a puzzle that staff open in a stop is skipped, and the next one is no shortcut" {
  with_cellar(() => {
    story = tell_freed_diary()
    expect diary_and_clock() == freed_diary
    expect pages.game().puzzles.row("door") == "door - - - - 0 0 locked"
    expect pages.report().shortcuts.rows().is_empty()
    expect pages.entries() == [
      "0:00 - START Ann",
      "5:00 - STOP",
      "5:00 staff solved diary",
      "5:00 staff solved door",
      "5:00 - RESUME",
      "10:00 - solved clock",
    ]

    entry = entry_number("solved diary")
    expect story.playing(1, 47m) == host("STRIKE cellar {entry}")
    expect diary_and_clock() == missed_diary
    expect story.playing(1, 47m) == host("RESTORE cellar {entry}")
    expect diary_and_clock() == freed_diary
  })
}

test "a puzzle that staff open isn't skipped if they reset it, or the team then solves it" {
  with_cellar(() => {
    story = tell_freed_diary()
    (time, event, rows) = each<(Duration, Str, List<Text>)>(
      (7m, "diary reset", missed_diary),
      (7m, "portrait reset", freed_diary),
      (
        11m,
        "diary solved",
        ["diary 0:00 8:00 8:00 - 0 0 solved", "clock 8:00 10:00 2:00 - 0 0 solved"],
      ),
    )
    story.tell([(time, event)])
    expect diary_and_clock() == rows
  })
}

// ## Hints and skips

test "a hint isn't blamed if its puzzle is skipped before its window ends" {
  with_cellar(() => {
    Story(ago: 50m).tell([
      (0m, "START cellar Ann"),
      (5m, "HINT cellar diary Read it"),
      (6m, "SKIP cellar diary"),
      (10m, "HINT cellar portrait Look up"),
      (11m, "HINT cellar portrait Lift it"),
      (17m, "SKIP cellar portrait"),
      (19m, "HINT cellar door Push"),
      (20m, "SKIP cellar door"),
    ])

    expect pages.game().hints.rows() == [
      "5:00 diary undecided Read it",
      "10:00 portrait followed Look up",
      "11:00 portrait ignored Lift it",
      "19:00 door undecided Push",
    ]
    expect pages.report().hints.rows().has("diary 1 0 1 0 - Read it")
  })
}

// ## A clock that was once fast

// Ann starts and stops in a run of the server whose clock is fast by that much. It's then set
// right, and the server is restarted.
fn play_while_wrong(by: Duration) {
  move_clock(by)
  restart()
  expect host("START cellar Ann\nSTOP cellar").ends_with(" stopped 0:00")
  move_clock(-by)
  restart()
}

test "a clock that was once fast spoils no later game" {
  with_cellar(() => {
    play_while_wrong(2h)
    wait(each(20h, 1m), jumps: 5)
    (started, story) = (Clock.now(), Story(ago: 0s))
    expect host("START cellar Bob") == "OK game 2 playing 0:00"
    for (time, puzzle) in [(5m, "diary"), (10m, "clock"), (15m, "portrait")] {
      story.wait_until(time)
      expect prop("{puzzle} solved a 0s") == "OK a"
    }

    story.wait_until(25m)
    restart()
    story.tell([(24m + 55s, "safe solved")])

    page = pages.game()
    expect page.puzzles.row("safe") == "safe 15:00 24:55 9:55 - 0 0 solved"
    expect page.heading.row("2") == "2 {words.moment_text(started)} 1 playing 25:00 Bob"
    expect pages.game("GAME cellar 1").heading.rows(standing) == ["1 stopped 0:00 Ann"]
  })
}

// The machine's clock is twice wrong for one run of the server, and is then set right.
test "whatever the clock did before, a game keeps true time through every restart" {
  set_time_limit(120s)
  with_cellar(() => {
    idle = each(1s, 1m, 4h)
    for error in [each(-2h, 3m, 2h, 24h * 400), each(-1h, 0s, 1h)] { play_while_wrong(error) }

    // The game begins before this restart, and is only told after it.
    wait(idle, jumps: 1)
    (started, story) = (Clock.now(), Story(ago: 0s))
    restart()
    story.tell([(0m, "START cellar Bob")])

    var expected: List<Text> = ["{words.moment_text(started)} 0:00 - START Bob"]
    for (playing, down) in [(0s, 0s), (4m, 2m), (5m, 0s)] {
      wait(playing)
      close("host")
      power_loss()
      wait(down)
      start([])
      sign_in("host")

      (now, played) = (Clock.now(), story.now())
      expect host("HINT cellar diary Read it").ends_with(" playing {words.clock_text(played)}")
      expected.push("{words.moment_text(now)} {words.clock_text(played)} - HINT diary Read it")
    }

    expect pages.log().rows("TIME CLOCK NOTE WHAT") == expected
    expect pages.games().rows("STARTED")[0] == words.moment_text(started)
  })
}

test "a game from before a correction keeps the date that it was told with" {
  with_cellar(() => {
    expect host("AGO 2h START cellar Early").starts_with("OK")
    (games, log) = (pages.games().rows(), host("LOG cellar"))
    play_while_wrong(2h)
    expect pages.games("GAMES cellar 1").rows() == games and host("LOG cellar 1") == log
  })
}

test "whatever fails as the server restarts after a correction, a later game keeps true time" {
  set_time_limit(120s)
  with_cellar(() => {
    move_clock(2h)
    restart()
    expect host("START cellar Ann\nSTOP cellar").ends_with(" stopped 0:00")
    move_clock(-2h)
    close("host")

    // Another jump of the date would look like downtime at the next restart.
    simulate(except: [:clock_jump], () => start([]))

    wait(20s)
    sign_in("host")
    (started, story) = (Clock.now(), Story(ago: 0s))
    expect host("START cellar Bob") == "OK game 2 playing 0:00"
    story.wait_until(1m)
    restart()
    expect pages.game().heading.row("2") == "2 {words.moment_text(started)} 1 playing 1:00 Bob"
  })
}

test "the server doesn't start after a correction until it can save its lead" {
  with_cellar(() => {
    send_sigterm()
    move_clock(-1h)
    set_disk_fault(:full)
    since = checkpoint()
    start([])
    expect since.exit_codes() == [1] and since.output() == ""

    set_disk_fault(:ok)
    start([])
    sign_in("back")
    expect send("back", "START cellar Ann") == "OK game 1 playing 0:00"
  })
}
