// The events that props send.
import tasks
import server/scenarios { set_disk_fault, udp_connect_to, wait, write_bytes }
import ./pages
import ./running { datagram, host, key, prop, sign_in, token, with_cellar }

with scenarios

// ## Datagrams

test "an event counts from when it happened, and not from when it arrived" {
  with_cellar(() => {
    expect prop("door solved a 10m") == "OK a"
    expect host("AGO 30m START cellar A") == "OK game 1 escaped 20:00"
  })
}

test "a reset stops the game, even if it arrives after what staff did next" {
  with_cellar(() => {
    expect host("AGO 30m START cellar A") == "OK game 1 playing 30:00"
    expect prop("door solved a 10m") == "OK a"
    expect prop("safe reset a 11m") == "OK a"
    expect host("RESUME cellar") == "OK game 1 playing 19:00"
  })
}

test "a late copy of a reset doesn't stop the next game" {
  with_cellar(() => {
    expect prop("safe reset a 0s") == "OK a"
    expect host("START cellar A") == "OK game 1 playing 0:00"
    wait(20s)
    expect prop("safe reset a 0s") == "OK a"
    wait(20s)
    expect host("STOP cellar") == "OK game 1 stopped 0:40"
  })
}

test "a prop is told if it uses an id again for another event" {
  with_cellar(() => {
    expect prop("safe touch a 5m") == "OK a"
    expect prop(each("safe solved a 5m", "safe touch a 0s")) == "ERR a reused"
  })
}

test "a bad datagram is refused, or ignored if it isn't an event" {
  with_cellar(() => {
    expect host("START cellar A") == "OK game 1 playing 0:00"
    expect datagram("prop", "{token} cellar door solved a 0s") == "ERR a key"
    expect datagram("prop", "{key} attic door solved a 0s") == "ERR a room"
    expect prop("ghost reset a 0s") == "ERR a puzzle"
    for event in [
      "door opened a 0s", "door solved a -1s", "door solved a 721h", "DOOR solved a 0s",
    ] {
      expect prop(event) == "ERR a syntax"
    }

    expect datagram("prop", "ERR a key") == "" and prop("door solved ? 0s") == ""
    expect host("STOP cellar").starts_with("OK game 1 stopped")
  })
}

test "a datagram can have 512 bytes, and a longer one is ignored" {
  with_cellar(() => {
    expect host("AGO 5m START cellar A") == "OK game 1 playing 5:00"

    // `send` adds a newline.
    expect datagram("prop", "{key} cellar diary touch a 0s".pad_end(511)) == "OK a"
    expect datagram("prop", "{key} cellar diary touch b 0s".pad_end(512)) == ""
    expect pages.game().puzzles.row("diary", "TOUCHES") == "1"
  })
}

test "without the key, a reply tells nothing of the key, the rooms or the events" {
  with_cellar(() => {
    expect host("AGO 5m START cellar A") == "OK game 1 playing 5:00"
    expect prop("diary touch a 0s") == "OK a"
    guess = each(key[..15], "{key}0", key.upper_ascii())
    for event in [
      "cellar diary touch a 0s",
      "cellar diary solved a 0s",
      "cellar portrait reset a 0s",
      "cellar ghost touch a 0s",
      "attic diary touch a 0s",
      "cellar diary opened a 0s",
    ] {
      expect datagram("stranger", "{guess} {event}") == "ERR a key"
    }

    expect pages.games().row("1", "STATUS") == "playing"
  })
}

test "an event that can't be saved gets no reply, so the prop sends it again" {
  with_cellar(() => {
    expect host("AGO 5m START cellar A") == "OK game 1 playing 5:00"
    set_disk_fault(:full)
    expect prop("door solved a 0s") == ""

    set_disk_fault(:ok)
    wait(20s)  // The store takes writes again once it has set its reserve aside.
    expect prop("door solved a 30s") == "OK a"
    expect host("STOP cellar") == "OK game 1 escaped 5:00"
  })
}

// ## Copies and faults

test "copies of a datagram that arrive together count once" {
  with_cellar(() => {
    expect host("AGO 5m START cellar A") == "OK game 1 playing 5:00"
    replies = simulate(only: [], () => {
      tasks.map_index(3, i => prop("diary touch a 1s", socket: "prop-{i}"))
    })

    expect replies == ["OK a", "OK a", "OK a"]
      and pages.game().puzzles.row("diary", "TOUCHES") == "1"
  })
}

test "a copy isn't acknowledged while the first is still on its way to the disk" {
  with_cellar(() => {
    set_disk_fault(:slow(5s))
    udp_connect_to("prop", 8091)
    for age in ["0s", "1s"] {
      expect write_bytes("prop", "{key} cellar diary touch a {age}", 1s).bytes().is_empty()
    }

    expect write_bytes("prop", "", 20s).bytes() == "OK a\n"
  })
}

// This runs many times, with a crash, a power loss or a bad disk at each write and sync in turn.
test "whatever fails, an acknowledged event is kept, and a repeated one counts once" {
  with_cellar(() => {
    expect host("AGO 5m START cellar A") == "OK game 1 playing 5:00"
    sent_at = Clock.monotonic()
    reply = simulate(() => prop("diary touch a 0s"))

    sign_in("reader")
    if reply == "OK a" {
      expect pages.game(connection: "reader").puzzles.row("diary", "TOUCHES") == "1"
    }

    wait(20s)
    age = Clock.monotonic() - sent_at
    expect prop("diary touch a {age.ms()}ms", socket: "again") == "OK a"
    expect pages.game(connection: "reader").puzzles.row("diary", "TOUCHES") == "1"
  })
}
