fn solved(time: Duration) -> Effort { Effort { from: 1m, to: 1m + time, is_solved: true } }
fn unfinished(time: Duration) -> Effort { Effort { ..solved(time), is_solved: false } }

expect median([solved(9m), solved(1m), solved(4m)]) == Median { at_least: 4m, at_most: 4m }
expect median([solved(9m), solved(4m)]) == Median { at_least: 4m, at_most: 4m }
expect median([]) is none

test "teams that didn't finish don't make a puzzle look easy" {
  expect median([solved(1m), unfinished(20m), unfinished(30m)])
    == Median { at_least: 20m, at_most: none }
  expect median([solved(1m), solved(8m), unfinished(20m)]) == Median { at_least: 8m, at_most: 8m }
  expect median([solved(1m), solved(8m), unfinished(2m)]) == Median { at_least: 2m, at_most: 8m }
}

type Team { needs: u8, has: u8 }

test "the median that teams would have had with time to spare is in the range" (
  first: Team,
  others: List<Team>,
) {
  teams = [first] + others
  efforts = teams.map(team => {
    if team.needs <= team.has { solved(1s * team.needs) } else { unfinished(1s * team.has) }
  })

  truth = teams
    .map(team => team.needs)
    .filter(time => 2 * teams.count(team => team.needs <= time) >= teams.size)
    .min()
  expect truth is some(seconds)
    and median(efforts) is some(range)
    and range.at_least <= 1s * seconds <= (range.at_most else forever)
}
