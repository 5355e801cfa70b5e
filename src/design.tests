fn read_design(text: Str) -> Design { parse(1h, 5m, text.lines().map(line => Text(line))) }

test "and binds tighter than or" {
  text = "a\nb\nc needs a\ndoor needs a and b or c"
  room = read_design(text)
  expect room.puzzles[3].routes == [Route { clues: [0, 1] }, Route { clues: [2] }]
  expect room.lines().join("\n") == text
}

test "a puzzle can't need itself, a later one or one that doesn't exist" {
  expect read_design(
    "a\nb needs {each("b", "c", "z", "a or z", "a and b")}\nc"
  ) fails InvalidDesign { line_number: 2, fault: :unknown_clue }
}

test "a malformed line is refused" {
  line = each("", "B", "or", "b a", "b needs", "b needs a and", "b needs a a", "b needs a xor a")
  expect read_design("a\n{line}\nc") fails InvalidDesign { line_number: 2, fault: :syntax }
}

expect read_design("a\na") fails InvalidDesign { line_number: 2, fault: :repeated }
expect read_design("") fails InvalidDesign { fault: :no_puzzles, .. }

test "a room can have 100 puzzles, and no more" {
  lines = List.filled_by(101, i => "p{i}")
  expect parse(1h, 5m, lines[..100]).puzzles.size == 100
  expect parse(1h, 5m, lines) fails InvalidDesign { line_number: 101, fault: :too_many }
}
