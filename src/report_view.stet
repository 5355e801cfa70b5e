// Lays out a report for a designer, with the worst first in each list.
import ./figures { Median }
import ./game { Status }
import ./hints { Verdict }
import ./layout { columns, Row }
import ./report { Report }
import ./words { clock_text }

pub fn page(version: Int, report: Report) -> List<Text> {
  layout.page([
    summary(version, report),
    puzzle_table(report),
    shortcut_table(report),
    bottleneck_table(report),
    hint_table(report),
  ])
}

fn summary(version: Int, report: Report) -> List<Text> {
  games = report.statuses.size
  var parts: List<Text> = ["Version {version}", if games == 1 { "1 game" } else { "{games} games" }]
  for status in Status.all {
    count = report.statuses.count(each => each == status)
    if count > 0 { parts.push("{count} {status.label}") }
  }

  if report.left_out > 0 { parts.push("and {report.left_out} left out") }
  [parts.join(", ")]
}

fn puzzle_table(report: Report) -> List<Text> {
  var rows = List<Row>()
  for puzzle, record in report.puzzles {
    found = figures.counts(record.outcomes)
    counts = [found.solved, found.bypassed, found.unfinished, found.skipped, found.locked]
    var row: Row = [
      report.plan.puzzles[puzzle].name,
      figures.median(record.spent).map(median_text) else "-",
      figures.median(record.worked).map(median_text) else "-",
    ]
    for count in counts { row.push("{count}") }

    row.push("{record.early_touches}")
    rows.push(row)
  }

  columns("PUZZLE MEDIAN WORKED SOLVED BYPASSED UNFINISHED SKIPPED LOCKED EARLY", "<>>>>>>>>", rows)
}

fn median_text(median: Median) -> Text {
  low = clock_text(median.at_least)
  high = clock_text(median.at_most else return "{low}+")
  if low == high { low } else { "{low}-{high}" }
}

fn shortcut_table(report: Report) -> List<Text> {
  var rows = List<Row>()
  for entry in report.shortcuts.entry_list().sorted_by(entry => -entry.value) {
    (puzzle, missing) = entry.key
    rows.push([
      report.plan.puzzles[puzzle].name,
      "{entry.value}",
      report.plan.names(missing).join(" and "),
    ])
  }

  columns("SHORTCUT GAMES WITHOUT", "<><", rows)
}

fn bottleneck_table(report: Report) -> List<Text> {
  positions = List.filled_by(report.puzzles.size, puzzle => puzzle)
  var rows = List<Row>()
  for puzzle in positions.sorted_by(each => -report.puzzles[each].bottleneck.time) {
    found = report.puzzles[puzzle].bottleneck
    if found.games == 0 { continue }

    share = 100.0 * found.time.float_seconds() / report.time_played.float_seconds()
    rows.push([
      report.plan.puzzles[puzzle].name,
      "{found.games}",
      clock_text(found.time / found.games),
      "{share.to_fixed(0)}%",
    ])
  }

  columns("BOTTLENECK GAMES AVERAGE SHARE", "<>>>", rows)
}

fn hint_table(report: Report) -> List<Text> {
  var rows = List<Row>()
  for entry in report.hints.entry_list().sorted_by(entry => -wasted(entry.value)) {
    (puzzle, text) = entry.key
    verdicts = entry.value
    reasons = Verdict.all.filter_map(verdict => {
      count = verdicts.count(each => each == verdict)
      if verdict.led_nowhere and count > 0 { some("{count} {verdict.label}") } else { none }
    })

    rows.push([
      report.plan.puzzles[puzzle].name,
      "{verdicts.size}",
      "{verdicts.count(verdict => verdict is :helped)}",
      "{verdicts.count(verdict => verdict is :undecided)}",
      "{wasted(verdicts)}",
      if reasons.is_empty() { "-" } else { reasons.join(", ") },
      text,
    ])
  }

  columns("PUZZLE GIVEN HELPED UNDECIDED NOWHERE WHY HINT", "<>>>><<", rows)
}

fn wasted(verdicts: [Verdict]) -> Size { verdicts.count(verdict => verdict.led_nowhere) }
