// A room's design, which says which puzzles unlock which.
import ./words { Name }

pub const max_puzzles = 100
pub const max_length = 24h

pub type Length = Duration where 0s < it <= max_length

// One way to unlock a puzzle: the positions of the puzzles that all have to be finished.
pub data Route { clues: List<Size> }

// Any one route is enough. A puzzle that needs nothing has one route, with no clues.
pub data Puzzle { name: Name, routes: List<Route> }

// The last puzzle is the exit. A puzzle only needs earlier ones, so none can be out of reach.
pub data Design { time_limit: Length, hint_window: Length, puzzles: List<Puzzle> }
  where 1 <= puzzles.size <= max_puzzles

// Every puzzle has a route, and its clues are all earlier puzzles.
pub spec fn can_all_be_reached(puzzles: [Puzzle]) -> Bool {
  every i, puzzle in puzzles { needs_only_earlier(puzzle.routes, i) }
}

spec fn needs_only_earlier(routes: [Route], position: Int) -> Bool {
  routes.size > 0 and every route in routes {
    every clue in route.clues { clue < position }
  }
}

pub fn Design.position(self, name: Str) -> Size? {
  claim if result is some(i) { i < @puzzles.size and @puzzles[i].name == name }
  claim (result is none) == every puzzle in @puzzles { puzzle.name != name }

  @puzzles.find_where(puzzle => puzzle.name == name)
}

pub table Fault | message: Str {
  no_puzzles    | "a room needs at least one puzzle"
  too_many      | "a room can have at most 100 puzzles"
  syntax        | "expected a name, or something like: door needs safe and key or crowbar"
  repeated      | "there's already a puzzle with this name"
  unknown_clue  | "a puzzle can only need puzzles from earlier lines"
}

pub data InvalidDesign { line_number: Int, fault: Fault }

// Reads a puzzle from each line.
pub fn parse(time_limit: Length, hint_window: Length, lines: [Text]) -> Design {
  claim if succeeds { can_all_be_reached(result.puzzles) }

  if lines.is_empty() { fail InvalidDesign { line_number: 1, fault: :no_puzzles } }

  var puzzles = List<Puzzle>()
  for index, line in lines {
    puzzle = parse_puzzle(line, puzzles) catch fault {
      fail InvalidDesign { line_number: index + 1, fault }
    }

    puzzles.push(puzzle)
  }

  Design { time_limit, hint_window, puzzles }
}

fn parse_puzzle(line: Str, earlier: [Puzzle]) -> Puzzle fails Fault {
  claim if succeeds { needs_only_earlier(result.routes, earlier.size) }

  if earlier.size >= max_puzzles { fail :too_many }

  parts = line.words().list()
  routes: List<Route> = match parts[..] {
    [_] => [Route { clues: [] }]
    [_, "needs", ..] => parse_routes(parts[2..], earlier)
    else => fail :syntax
  }

  name = Name.of(parts[0]) else fail :syntax
  if name is "needs" | "and" | "or" { fail :syntax }
  if earlier.any(puzzle => puzzle.name == name) { fail :repeated }
  Puzzle { name, routes }
}

// Names alternate with "and" and "or", and "and" binds tighter.
fn parse_routes(parts: [Str], earlier: [Puzzle]) -> List<Route> fails Fault {
  claim if succeeds { needs_only_earlier(result, earlier.size) }

  if parts.size % 2 == 0 { fail :syntax }

  var routes = List<Route>(), clues = List<Size>()
  for at in 0..parts.size by 2 {
    clue = earlier.find_where(puzzle => puzzle.name == parts[at]) else fail :unknown_clue
    clues.push_unique(clue)
    match parts.get(at + 1) {
      some("and") => {}
      some("or") | none => routes.push(Route { clues: replace(edit clues, []) })
      else => fail :syntax
    }
  }

  routes
}

pub fn Design.names(self, positions: [Size]) -> List<Text> {
  positions.map(position => Text(@puzzles[position].name))
}

// The lines that `parse` reads back as this design.
pub fn Design.lines(self) -> List<Text> {
  @puzzles.map(puzzle => {
    needs = puzzle.routes.map(route => @names(route.clues).join(" and ")).join(" or ")
    if needs.is_empty() { "{puzzle.name}" } else { "{puzzle.name} needs {needs}" }
  })
}
