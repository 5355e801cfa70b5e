import ./design
import ./study { diary, door, play, portrait, safe, vent }

test "the stretches cover the game, and those with one needed puzzle are bottlenecks" {
  played = play([
    (4m, :solved("diary")),
    (9m, :solved("portrait")),
    (12m, :solved("vent")),
    (20m, :solved("safe")),
  ])
  found = of(played)
  expect found == [
    Stretch { from: 0s, to: 4m, open: [diary, portrait], needed: [diary, portrait] },
    Stretch { from: 4m, to: 9m, open: [portrait], needed: [portrait] },
    Stretch { from: 9m, to: 12m, open: [safe, vent], needed: [safe, vent] },
    Stretch { from: 12m, to: 20m, open: [safe, door], needed: [door] },
    Stretch { from: 20m, to: 1h, open: [door], needed: [door] },
  ]
  expect found.filter_map(stretch => stretch.bottleneck()) == [portrait, door, door]
}

test "a stretch ends when one of its puzzles stops being needed, though the same ones are open" {
  room = design.parse(1h, 5m, ["a", "b needs a", "c needs b", "d", "door needs c and d"])
  expect of(play([(4m, :solved("c"))], 9m, room)) == [
    Stretch { from: 0s, to: 4m, open: [0, 3], needed: [0, 3] },
    Stretch { from: 4m, to: 9m, open: [0, 3], needed: [3] },
  ]
}

expect of(play([(0s, :stop)])) == []
