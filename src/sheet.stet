// Reads a CSV file with a header, as a person or a spreadsheet writes one.
import csv

// Returns each row that isn't blank, with its line. T's columns have to be there unless `optional`.
pub fn read<T: csv.Csv + Owned>(text: Str, optional: [Str] = []) -> List<(Size, T)> {
  var reader = csv.named_reader(text, ',')
  for column in csv.column_names<T>() {
    if not optional.has(column) and not reader.names.any(name => name.trim() == column) {
      fail csv.RecordError {
        column,
        line: reader.line,
        message: "there's no column with this name",
      }
    }
  }

  options = csv.RecordOptions { allow_missing: optional, trim_cells: true }
  var rows = List<(Size, T)>()
  while reader.next() {
    if reader.row.all(cell => cell.is_blank()) { continue }
    rows.push((reader.line, reader.decode<T>(options)))
  }

  rows
}
