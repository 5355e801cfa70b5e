// Plain-text tables, for people to read in a terminal.
import unicode { Align }

pub type Row = List<Text>

// Lines up rows under the header's words. `alignments` has a "<" or a ">" for each column.
pub fn columns(header: Str, alignments: Str, rows: [Row]) -> List<Text> {
  titles = header.words().map(title => Text(title))
  aligned = alignments.bytes.map(c => if c == '<' { Align.left } else { Align.right })
  unicode.format_table([titles] + rows, aligned).lines().map(line => Text(line.trim_end()))
}

// Puts a blank line between sections.
pub fn page(sections: [List<Text>]) -> List<Text> {
  var lines = List<Text>()
  for i, section in sections {
    if i > 0 { lines.push("") }
    lines.extend(section)
  }

  lines
}
