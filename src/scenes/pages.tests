// Asks the server for a page, and reads its tables by the names of their columns.
import ./running { host, send }

pub type Table { titles: List<Text>, cells: List<List<Text>> }

// Each row's cells, with one space between them. `columns` chooses some, as in "SPENT WORKED".
pub fn Table.rows(self, columns: Str? = none) -> List<Text> {
  @cells.map(row => @pick(row, columns))
}

// The same for the row that begins with this cell, such as a puzzle's name or a game's number.
pub fn Table.row(self, name: Str, columns: Str? = none) -> Text {
  @pick(@cells.first_where(row => row[0] == name) else panic("there's no row for {name}"), columns)
}

fn Table.pick(self, row: [Text], columns: Str?) -> Text {
  wanted = columns else return row.join(" ")
  wanted.words()
    .map(title => row[@titles.find_where(each => each == title) else panic("no column is {title}")])
    .join(" ")
}

// Columns are at least two spaces apart, and no cell has two spaces in a row.
fn cells_of(line: Str) -> List<Text> {
  line.split_text("  ").map(cell => Text(cell.trim())).filter(cell => not cell.is_empty())
}

fn read_table(section: Str, header: Str) -> Table {
  lines = section.lines().map(cells_of)
  expect lines[0].join(" ") == header and lines.all(row => row.size == lines[0].size)
  Table { titles: lines[0], cells: lines[1..] }
}

fn sections(reply: Str) -> List<Text> {
  body = reply.cut('\n').1 else panic("a page has lines")
  body.split_text("\n\n").map(section => Text(section))
}

fn only_table(reply: Str, header: Str) -> Table {
  [section] = sections(reply)[..] else panic("this page has one table")
  read_table(section, header)
}

// ## Games

const games_header = "GAME STARTED VERSION STATUS PLAYED TEAM"

// The columns that say how a game stands.
pub const standing = "GAME STATUS PLAYED TEAM"

// It also reads what GAME says of a struck game.
pub fn games(question: Str = "GAMES cellar") -> Table { only_table(host(question), games_header) }

pub data GamePage { heading: Table, puzzles: Table, stretches: Table, hints: Table }

pub fn game(question: Str = "GAME cellar", connection: Str = "host") -> GamePage {
  [heading, puzzles, stretches, hints] =
    sections(send(connection, question))[..] else panic("a game has four tables")
  GamePage {
    heading: read_table(heading, games_header),
    puzzles: read_table(puzzles, "PUZZLE SOLVABLE FINISHED SPENT WORKED TOUCHES EARLY OUTCOME"),
    stretches: read_table(stretches, "FROM TO OPEN"),
    hints: read_table(hints, "AT PUZZLE VERDICT HINT"),
  }
}

// ## Logs

pub fn log(question: Str = "LOG cellar") -> Table {
  only_table(host(question), "ENTRY TIME CLOCK NOTE WHAT")
}

// A log's rows, without their numbers and dates.
pub fn entries(question: Str = "LOG cellar") -> List<Text> { log(question).rows("CLOCK NOTE WHAT") }

// The number of the first entry that a log lists with that WHAT.
pub fn entry_number(what: Str, question: Str = "LOG cellar") -> Text {
  listed = log(question)
  position = listed.rows("WHAT").find_where(each => each == what) else panic("no entry is {what}")
  listed.rows("ENTRY")[position]
}

// ## Reports

pub data ReportPage {
  summary: Text,
  puzzles: Table,
  shortcuts: Table,
  bottlenecks: Table,
  hints: Table,
}

pub fn report(question: Str = "REPORT cellar") -> ReportPage {
  [summary, puzzles, shortcuts, bottlenecks, hints] =
    sections(host(question))[..] else panic("a report has a summary and four tables")
  ReportPage {
    summary,
    puzzles: read_table(
      puzzles,
      "PUZZLE MEDIAN WORKED SOLVED BYPASSED UNFINISHED SKIPPED LOCKED EARLY",
    ),
    shortcuts: read_table(shortcuts, "SHORTCUT GAMES WITHOUT"),
    bottlenecks: read_table(bottlenecks, "BOTTLENECK GAMES AVERAGE SHARE"),
    hints: read_table(hints, "PUZZLE GIVEN HELPED UNDECIDED NOWHERE WHY HINT"),
  }
}
