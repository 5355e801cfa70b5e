// Lays out games for people to read.
import ./design { Design }
import ./effort
import ./game { Game }
import ./hints
import ./layout { columns, Row }
import ./stretches { Stretch }
import ./timing { Outcome }
import ./words { clock_text, moment_text, Phrase }

// A game's line in a list, and the top of its page.
pub data Heading {
  number: Int,
  started: Moment,  // By the machine's clock.
  version: Int,
  status: Text,
  played: Duration,
  team: Phrase,
}

pub fn list(headings: [Heading]) -> List<Text> {
  columns("GAME STARTED VERSION STATUS PLAYED TEAM", "><><><", headings.map(heading_row))
}

fn heading_row(heading: Heading) -> Row {
  [
    "{heading.number}",
    moment_text(heading.started),
    "{heading.version}",
    heading.status,
    clock_text(heading.played),
    heading.team,
  ]
}

pub fn page(heading: Heading, plan: Design, played: Game) -> List<Text> {
  layout.page([
    list([heading]),
    puzzle_table(plan, played),
    stretch_table(plan, played),
    hint_table(plan, played),
  ])
}

fn puzzle_table(plan: Design, played: Game) -> List<Text> {
  rows = List.filled_by(plan.puzzles.size, i => {
    spent = effort.spent(played, i)
    row: Row = [
      plan.puzzles[i].name,
      time_or_dash(spent?.from),
      time_or_dash(played.finishes[i].instant()?.time),
      time_or_dash(spent?.length()),
      time_or_dash(effort.worked(played, i)?.length()),
      "{played.touches[i].size}",
      "{played.early_touches(i)}",
      outcome_text(plan, played, i),
    ]
    row
  })

  columns("PUZZLE SOLVABLE FINISHED SPENT WORKED TOUCHES EARLY OUTCOME", "<>>>>>><", rows)
}

fn time_or_dash(time: Duration?) -> Text { time.map(clock_text) else "-" }

fn outcome_text(plan: Design, played: Game, puzzle: Size) -> Text {
  match played.outcomes[puzzle] {
    :solved(_) => "solved"
    :bypassed(at) => {
      missing = timing.missing_clues(plan.puzzles[puzzle], played.finishes, at)
      "bypassed, without {plan.names(missing).join(" and ")}"
    }
    :unfinished(_) => "unfinished"
    :skipped(_) => "skipped"
    :locked => "locked"
  }
}

fn stretch_table(plan: Design, played: Game) -> List<Text> {
  rows = stretches.of(played).map(stretch => {
    open = stretch.open.map(puzzle => "{plan.puzzles[puzzle].name}{remark(stretch, puzzle)}")
    row: Row = [clock_text(stretch.from), clock_text(stretch.to), open.join(", ")]
    row
  })

  columns("FROM TO OPEN", ">><", rows)
}

fn remark(stretch: Stretch, puzzle: Size) -> Str {
  if stretch.bottleneck() == puzzle { return " (bottleneck)" }
  if stretch.needed.has(puzzle) { "" } else { " (not needed)" }
}

fn hint_table(plan: Design, played: Game) -> List<Text> {
  verdicts = hints.verdicts(plan, played)
  var rows = List<Row>()
  for i, hint in played.hints {
    rows.push([
      clock_text(hint.at.time),
      plan.puzzles[hint.puzzle].name,
      verdicts[i].label,
      hint.text,
    ])
  }

  columns("AT PUZZLE VERDICT HINT", "><<<", rows)
}
