// Reads a CSV file with a header, as a person or a spreadsheet writes one.
import csv

// Returns each row that isn't blank, with its line. T's columns have to be there unless `optional`.
pub fn read<T: csv.Csv + Owned>(text: Str, optional: [Str] = []) -> List<(Size, T)> {
  columns = csv.column_names<T>()
  var reader = csv.named_reader(text, ',')

  // Other columns keep their names, since two that became the same would be refused.
  reader.rename_columns(name => {
    columns.first_where(column => name.trim().equals_no_case_ascii(column)) else name
  })

  for column in columns {
    if not optional.has(column) and not reader.names.has(column) {
      fail csv.RecordError {
        column,
        line: reader.line,
        message: "there's no column with this name",
      }
    }
  }

  options = csv.RecordOptions { allow_missing: optional, trim_cells: true }
  var rows = List<(Size, T)>()
  while reader.next() {
    if reader.row.all(cell => cell.is_blank()) { continue }
    rows.push((reader.line, reader.decode<T>(options)))
  }

  rows
}
