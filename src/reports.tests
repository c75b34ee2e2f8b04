// Helpers that read the tables in a report.
import ./center { supervise }

// The words in each row of the table whose first title is this one.
pub fn cells_under(title: Str, report: Str) -> List<List<Str>> {
  paragraph =
    report.split_text("\n\n").first_where(text => text.starts_with("{title} ")) else return []
  paragraph.lines()[1..].map(line => line.words().list())
}

// The rows of that table in a command's output, with single spaces.
pub fn rows_under(title: Str, command: Str) -> List<Text> {
  report = supervise(command)
  cells_under(title, report).map(cells => cells.join(" "))
}

// A student's totals under restored:room, restored:declared, restored:own and not-restored.
pub fn restored_to(student: Str) -> Text {
  report = supervise("report")
  rows = cells_under("student", report)
  row = rows.first_where(cells => cells[0] == student) else panic("no such student")
  row[7..11].join(" ")
}
