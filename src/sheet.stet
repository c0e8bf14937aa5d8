// Reads a CSV file with a header, as a person or a spreadsheet writes one.
import csv

// Returns each row that isn't blank, with its line. T's columns have to be there unless `optional`.
pub fn read<T: csv.Csv + Owned>(text: Str, optional: [Str] = []) -> List<(Size, T)> {
  // A named reader would refuse blank rows of another size, and ignored columns that share a name.
  var reader = csv.reader(text, ',')
  header: List<Text> = if next_filled_row(edit reader) { copy reader.row } else { [] }
  positions = find_columns(csv.column_names<T>(), optional, header, reader.line)

  var rows = List<(Size, T)>()
  while next_filled_row(edit reader) {
    line = reader.line
    if reader.row.size != header.size { fail csv.ParseError { line, kind: :wrong_cell_count } }
    record = decode<T>(positions, optional, reader.row) catch csv.RecordError(e) {
      fail csv.RecordError { ..e, line }
    }

    rows.push((line, record))
  }

  rows
}

fn next_filled_row(edit reader: csv.Reader) -> Bool {
  while reader.next() {
    if not reader.row.all(cell => cell.is_blank()) { return true }
  }

  false
}

// Returns where each of the columns is in the header.
fn find_columns(columns: [Text], optional: [Str], header: [Text], line: Size) -> Map<Text, Size> {
  var positions = Map<Text, Size>()
  for at, name in header {
    column = columns.first_where(each => name.trim().equals_no_case_ascii(each)) else continue
    if positions.has(column) { fail csv.ParseError { line, kind: :duplicate_column } }
    positions[column] = at
  }

  for column in columns {
    if not optional.has(column) and not positions.has(column) {
      fail csv.RecordError { column, line, message: "there's no column with this name" }
    }
  }

  positions
}

// csv decodes by name only from a named reader, so this gives one just the cells that are read.
fn decode<T: csv.Csv + Owned>(positions: Map<Text, Size>, optional: [Str], row: [Text]) -> T {
  var writer = csv.Writer.for_programs(',')
  writer.write_row(positions.keys())
  for _, at in positions { writer.write_cell(row[at]) }
  writer.end_row()

  text = writer.take_text()
  var reader = csv.named_reader(text, ',')
  if not reader.next() { panic("a row was written") }
  reader.decode<T>(csv.RecordOptions { allow_missing: optional, trim_cells: true })
}
