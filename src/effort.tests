import ./events { Happening }
import ./study { diary, play, portrait, vent }

fn solved(from: Duration, to: Duration) -> Effort { Effort { from, to, is_solved: true } }
fn unsolved(from: Duration, to: Duration) -> Effort { Effort { from, to, is_solved: false } }

test "an early touch starts no work, and the first one once the puzzle is solvable does" {
  early: List<(Duration, Happening)> = [(5m - 1us, :touch("vent")), (5m, :solved("portrait"))]
  expect worked(play(early + [(12m, :solved("vent"))]), vent) is none

  from = each(5m, 8m, 12m)
  expect worked(play(early + [(from, :touch("vent")), (12m, :solved("vent"))]), vent)
    == solved(from, 12m)
}

test "no time is spent or worked on a puzzle that's locked, bypassed or skipped while it's locked" {
  last = each<Happening>(:touch("vent"), :solved("vent"), :skip("vent"))
  played = play([(2m, :touch("vent")), (5m, last), (5m, :touch("vent"))])
  expect spent(played, vent) is none and worked(played, vent) is none
}

test "a touch after a solution starts no work, and nor does one at the moment of a skip" {
  expect worked(play([(5m, :solved("diary")), (5m + 1us, :touch("diary"))]), diary) is none
  expect worked(play([(5m, :touch("diary")), (5m, :skip("diary"))]), diary) is none
  expect worked(play([(5m - 1us, :touch("diary")), (5m, :skip("diary"))]), diary)
    == unsolved(5m - 1us, 5m)
}

test "a touch as play resumes comes after what the host skipped in the stop" {
  played = play([
    (5m, :stop),
    (6m, :skip("portrait")),
    (9m, :resume),
    (9m, :touch("portrait")),
    (9m, :touch("vent")),
  ])
  expect worked(played, portrait) is none
  expect worked(played, vent) == unsolved(5m, 1h)
}

test "work on an unfinished puzzle runs to the game's end, however that came" {
  (last, to) = each<(Happening, Duration)>(
    (:solved("door"), 20m),
    (:skip("door"), 20m),
    (:stop, 20m),
    (:touch("diary"), 1h),
  )
  expect worked(play([(3m, :touch("diary")), (20m, last)]), diary) == unsolved(3m, to)
}

test "a touch at the moment that the exit is finished is work of no length" {
  last = each<Happening>(:solved("door"), :skip("door"))
  expect worked(play([(20m, last), (20m, :touch("diary"))]), diary) == unsolved(20m, 20m)
}

// ## Puzzles that are no longer needed

test "a touch starts work up to the very moment that its puzzle stops being needed" {
  opening: (Duration, Happening) = (10m, each(:solved("safe"), :skip("safe")))
  expect worked(play([opening, (10m, :touch("diary"))]), diary) == unsolved(10m, 10m)
  expect worked(play([opening, (10m + 1us, :touch("diary"))]), diary) is none
}

test "a touch as play resumes is too late if a skip in the stop made its puzzle unneeded" {
  played = play([(10m, :stop), (11m, :skip("safe")), (12m, :resume), (12m, :touch("diary"))])
  expect spent(played, diary) == unsolved(0s, 10m)
  expect worked(played, diary) is none and played.touches[diary].size == 1
}

test "a puzzle that's finished after it stopped being needed is timed in full" {
  script: List<(Duration, Happening)> = [(10m, :solved("safe")), (15m, :touch("diary"))]
  (last, is_solved) = each<(Happening, Bool)>((:solved("diary"), true), (:skip("diary"), false))
  played = play(script + [(20m, last)])
  expect spent(played, diary) == Effort { from: 0s, to: 20m, is_solved }
  expect worked(played, diary) == Effort { from: 15m, to: 20m, is_solved }
}
