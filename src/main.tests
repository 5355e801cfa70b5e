// These tests run the real main, as do those in scenes/. They're about how it starts and stops.
import server/scenarios {
  checkpoint, close, move_clock, power_loss, send_sigterm, set_disk_fault, start, udp_connect_to,
  wait, write_bytes,
}
import ./scenes/pages { standing }
import ./scenes/running { datagram, host, prop, restart, send, sign_in, with_cellar, with_room }
import ./scenes/story { Story }
import ./words

with scenarios

// ## Stopping

test "a shutdown doesn't wait for an idle console" {
  with_cellar(() => {
    since = checkpoint()
    send_sigterm()
    expect since.exit_codes() == [0] and checkpoint().at - since.at < 1000
  })
}

// ## The props' key

test "the server doesn't start with a key of several words, and doesn't show it" {
  with_cellar(() => {
    send_sigterm()
    since = checkpoint()
    start(["PROP_KEY=open sesame please"])
    expect since.exit_codes() == [2] and since.output() == ""
    expect since.was_logged("PROP_KEY") and not since.was_logged("sesame")

    start(["PROP_KEY=open-sesame-please"])
    expect datagram("prop", "open-sesame-please cellar diary touch a 0s") == "OK a"
  })
}

// The server either refuses the key, or answers the shortest datagram that has it.
fn expect_usable_or_refused(prop_key: Str) {
  with_room("DESIGN r 1h\np\n.", () => {
    send_sigterm()
    since = checkpoint()
    start(["PROP_KEY={prop_key}"])
    if since.exit_codes() == [2] { return }

    udp_connect_to("prop", 8091)
    expect write_bytes("prop", "{prop_key} r p touch a 0s", 1s).bytes() == "OK a\n"
  })
}

test "whatever character is in its key, a server that starts can be reached by a prop" {
  expect_usable_or_refused("open{Char(u8(each(1..128)))}sesame")
}

test "however long its key is, a server that starts can be reached by a prop" {
  expect_usable_or_refused(each("k", "é").repeat(each(1, 248, 249, 497, 498, 4_096)))
}

// ## A clock that's wrong

test "setting the machine's clock back doesn't disturb a game, even if it's stopped over a restart" {
  with_cellar(() => {
    expect host("START cellar A") == "OK game 1 playing 0:00"
    move_clock(-1h)
    wait(20s)
    expect host("STOP cellar") == "OK game 1 stopped 0:20"

    power_loss()
    start([])
    sign_in("back")
    expect send("back", "RESUME cellar") == "OK game 1 playing 0:20"
  })
}

test "a game from after a design gets it, even if the machine's clock was set back in between" {
  with_cellar(() => {
    expect host("DESIGN cellar 1h\nhatch\n.") == "OK version 2"
    move_clock(-1h)
    restart()
    wait(20s)
    expect host("{each("", "AGO 10s")} START cellar Ann").starts_with("OK")
    expect pages.games().rows("VERSION") == ["2"]
  })
}

// Ann starts and stops in a run of the server whose clock is fast by that much. It's then set
// right, and the server is restarted.
fn play_while_wrong(by: Duration) {
  move_clock(by)
  restart()
  expect host("START cellar Ann\nSTOP cellar").ends_with(" stopped 0:00")
  move_clock(-by)
  restart()
}

test "a clock that was once fast spoils no later game" {
  with_cellar(() => {
    play_while_wrong(2h)
    wait(each(20h, 1m), jumps: 5)
    (started, story) = (Clock.now(), Story(ago: 0s))
    expect host("START cellar Bob") == "OK game 2 playing 0:00"
    for (time, puzzle) in [(5m, "diary"), (10m, "clock"), (15m, "portrait")] {
      story.wait_until(time)
      expect prop("{puzzle} solved a 0s") == "OK a"
    }

    story.wait_until(25m)
    restart()
    story.tell([(24m + 55s, "safe solved")])

    page = pages.game()
    expect page.puzzles.row("safe") == "safe 15:00 24:55 9:55 - 0 0 solved"
    expect page.heading.row("2") == "2 {words.moment_text(started)} 1 playing 25:00 Bob"
    expect pages.game("GAME cellar 1").heading.rows(standing) == ["1 stopped 0:00 Ann"]
  })
}

// The machine's clock is twice wrong for one run of the server, and is then set right.
test "whatever the clock did before, a game keeps true time through every restart" {
  set_time_limit(120s)
  with_cellar(() => {
    idle = each(1s, 1m, 4h)
    for error in [each(-2h, 3m, 2h, 24h * 400), each(-1h, 0s, 1h)] { play_while_wrong(error) }

    // The game begins before this restart, and is only told after it.
    wait(idle, jumps: 1)
    (started, story) = (Clock.now(), Story(ago: 0s))
    restart()
    story.tell([(0m, "START cellar Bob")])

    var expected: List<Text> = ["{words.moment_text(started)} 0:00 - START Bob"]
    for (playing, down) in [(0s, 0s), (4m, 2m), (5m, 0s)] {
      wait(playing)
      close("host")
      power_loss()
      wait(down)
      start([])
      sign_in("host")

      (now, played) = (Clock.now(), story.now())
      expect host("HINT cellar diary Read it").ends_with(" playing {words.clock_text(played)}")
      expected.push("{words.moment_text(now)} {words.clock_text(played)} - HINT diary Read it")
    }

    expect pages.log().rows("TIME CLOCK NOTE WHAT") == expected
    expect pages.games().rows("STARTED")[0] == words.moment_text(started)
  })
}

test "a game from before a correction keeps the date that it was told with" {
  with_cellar(() => {
    expect host("AGO 2h START cellar Early").starts_with("OK")
    (games, log) = (pages.games().rows(), host("LOG cellar"))
    play_while_wrong(2h)
    expect pages.games("GAMES cellar 1").rows() == games and host("LOG cellar 1") == log
  })
}

test "whatever fails as the server restarts after a correction, a later game keeps true time" {
  set_time_limit(120s)
  with_cellar(() => {
    move_clock(2h)
    restart()
    expect host("START cellar Ann\nSTOP cellar").ends_with(" stopped 0:00")
    move_clock(-2h)
    close("host")

    // Another jump of the date would look like downtime at the next restart.
    simulate(except: [:clock_jump], () => start([]))

    wait(20s)
    sign_in("host")
    (started, story) = (Clock.now(), Story(ago: 0s))
    expect host("START cellar Bob") == "OK game 2 playing 0:00"
    story.wait_until(1m)
    restart()
    expect pages.game().heading.row("2") == "2 {words.moment_text(started)} 1 playing 1:00 Bob"
  })
}

test "the server doesn't start after a correction until it can save its lead" {
  with_cellar(() => {
    send_sigterm()
    move_clock(-1h)
    set_disk_fault(:full)
    since = checkpoint()
    start([])
    expect since.exit_codes() == [1] and since.output() == ""

    set_disk_fault(:ok)
    start([])
    sign_in("back")
    expect send("back", "START cellar Ann") == "OK game 1 playing 0:00"
  })
}
