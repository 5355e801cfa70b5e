import ./cellar { diary, door, play, portrait, safe, vent }

test "the stretches cover the game, and those with one open puzzle are bottlenecks" {
  played = play([
    (4m, :solved("diary")),
    (9m, :solved("portrait")),
    (12m, :solved("vent")),
    (20m, :solved("safe")),
  ])
  found = of(played.outcomes)
  expect found == [
    Stretch { from: 0s, to: 4m, open: [diary, portrait] },
    Stretch { from: 4m, to: 9m, open: [portrait] },
    Stretch { from: 9m, to: 12m, open: [safe, vent] },
    Stretch { from: 12m, to: 20m, open: [safe, door] },
    Stretch { from: 20m, to: 1h, open: [door] },
  ]
  expect found.filter_map(stretch => stretch.bottleneck()) == [portrait, door]
}

expect of(play([(0s, :stop)]).outcomes) == []
