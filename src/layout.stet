// Plain-text headings, tables and lists.
import unicode

pub type Row = List<Text>

const list_width = 76

pub fn heading(title: Str) -> Text { "{title}\n{"=".repeat(title.size)}\n" }

pub fn indented(rows: [Row], alignments: [unicode.Align] = []) -> Text {
  unicode.format_table(rows, alignments).lines().map(line => "  {line}\n").join("")
}

// Returns the rows that list some people beside a label, with as many on each as fit.
pub fn name_rows(label: Str, names: [Text]) -> List<Row> {
  if names.is_empty() { return [[label, "nobody"]] }
  var rows = List<Row>(), line = ""
  for index, name in names {
    item = if index + 1 < names.size { "{name}," } else { name }
    if not line.is_empty() and unicode.display_width("{line} {item}") > list_width {
      rows.push(["", replace(edit line, "")])
    }

    line.add(if line.is_empty() { item } else { " {item}" })
  }

  rows.push(["", line])
  rows[0][0] = label
  rows
}

test "a long list is broken between names" {
  expect name_rows("old", List.filled(12, "Carmen 10"))
    == [["old", "Carmen 10, ".repeat(7).trim_end()], ["", "Carmen 10, ".repeat(4) + "Carmen 10"]]
}
