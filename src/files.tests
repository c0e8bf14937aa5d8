// These tests give the readers the same rows, in the many ways that a file can lay them out.
import csv
import ./deck
import ./forms
import ./history

// One file can be a deck, attempts and forms, since each reader ignores the others' columns.
type Column = id | prompt | answer | date | card | typed | mark | set | form | notes

fn Column.cell(self, row: Int) -> Text {
  match self {
    :date => "2026-11-02"
    :mark => "pass"
    else => "{@name}{row}"
  }
}

type Case = lower | title | upper

fn Column.heading(self, case: Case) -> Text {
  match case {
    :lower => @name
    :title => @name[..1].upper_ascii() + @name[1..]
    :upper => @name.upper_ascii()
  }
}

type Line = filled | empty | only_commas
type Lines = List<Line> where it.size <= 3

// The columns that aren't `first` or `left_out` follow in the usual order.
data Layout { first: List<Column>, left_out: Column?, case: Case, is_padded: Bool, lines: Lines }

fn Layout.text(self) -> Text {
  columns = Set.of(@first + Column.all).keys().filter(column => column != @left_out)
  var rows: List<List<Text>> = [columns.map(column => column.heading(@case))]
  for at, line in @lines {
    rows.push(match line {
      :filled => columns.map(column => column.cell(at))
      :empty => []
      :only_commas => List.filled(columns.size, "")
    })
  }

  rows.map(row => row.join(if @is_padded { " , " } else { "," })).join("\n")
}

fn Layout.filled_rows(self) -> List<Int> {
  List.filled_by(@lines.size, at => Int(at)).filter(at => @lines[at] == :filled)
}

test "a deck gives every card if it has its columns, and is refused if not" (layout: Layout) {
  if layout.left_out is some(:id | :prompt | :answer) {
    expect deck.read(layout.text()) fails _
  } else {
    expect deck.read(layout.text()).cards
        .map((id, card) => "{id} {card.prompt} {card.answer.in_full()}")
      == layout.filled_rows().map(at => "id{at} prompt{at} answer{at}")
  }
}

test "attempts keep every cell if they have their columns, and are refused if not" (
  layout: Layout,
) {
  if layout.left_out is some(:date | :card | :typed) {
    expect history.read(layout.text()) fails _
  } else {
    attempts = history.read(layout.text())
    expect attempts.map(each => "{each.date} {each.card} {each.typed}")
      == layout.filled_rows().map(at => "2026-11-02 card{at} typed{at}")
    expect attempts.all(each => (each.mark == :pass) == (layout.left_out != :mark))
  }
}

test "two columns that could both be the marks are refused, but ignored ones may be alike" {
  expect history.read("date,card,typed,mark,Mark") fails csv.ParseError {
    kind: :duplicate_column,
    ..,
  }

  expect history.read("date,card,typed,notes,Notes").is_empty()
}

// ## Untidy files

table Kind | columns: Str {
  deck     | "id prompt answer"
  attempts | "date card typed mark"
  forms    | "set form"
}

// Returns the numbers of the rows that were read.
fn Kind.read(self, text: Str) -> List<Int> {
  numbers = List.filled_by(text.lines().size, at => Int(at))
  match self {
    :deck => {
      cards = deck.read(text).cards
      numbers.filter(at => cards.has("id{at}"))
    }
    :attempts => {
      attempts = history.read(text)
      numbers.filter(at => attempts.any(each => each.card == "card{at}"))
    }
    :forms => {
      list = forms.read(text)
      numbers.filter(at => list.has_word("form{at}"))
    }
  }
}

table Filler | text: Str {
  space      | " "
  comma      | ","
}

fn blank_row(fillers: [Filler]) -> Text { fillers.map(filler => filler.text).join("") }

type UntidyRow = whole | blank(List<Filler>) | short | long
type UntidyRows = List<UntidyRow> where it.size <= 4
type Repeats = List<Column> where it.size <= 2

test "only a repeated column that's read, or a filled row of the wrong size, is refused" (
  kind: Kind,
  above: List<List<Filler>>,
  repeats: Repeats,
  case: Case,
  rows: UntidyRows,
  is_from_spreadsheet: Bool,
) {
  columns = repeats + Column.all
  var lines = above.map(fillers => blank_row(fillers)), whole = List<Int>()
  var faults = List<csv.ParseError>()
  headings = repeats.map(each => each.heading(case)) + Column.all.map(each => each.heading(:lower))
  lines.push(headings.join(","))
  if repeats.any(column => kind.columns.words().has(column.name)) {
    faults.push(csv.ParseError { line: lines.size, kind: :duplicate_column })
  }

  for at, row in rows {
    cells = columns.map(column => column.cell(at))
    lines.push(match row {
      :whole => cells.join(",")
      :blank(fillers) => blank_row(fillers)
      :short => cells[..cells.size - 1].join(",")
      :long => cells.join(",") + ","
    })

    if row is :whole { whole.push(at) }
    if row is :short | :long {
      faults.push(csv.ParseError { line: lines.size, kind: :wrong_cell_count })
    }
  }

  text = if is_from_spreadsheet { "\u{feff}{lines.join("\r\n")}\r\n" } else { lines.join("\n") }
  outcome = ("{kind.read(text)}") catch csv.ParseError(fault) { "{fault}" }
  expect outcome == if faults.first() is some(fault) { "{fault}" } else { "{whole}" }
}

test "a quoted cell keeps its blank lines, and they count in a later row's line" {
  text = ",\ndate,card,typed\n2026-11-02,a,\"x\n,\n \n\"\"y\"\n \n"
  expect history.read(text).map(each => each.typed[..]) == ["x\n,\n \n\"y"]
  expect history.read("{text}soon,a,b") fails csv.RecordError { column: "date", line: 8, .. }
}

test "a row isn't blank if only an ignored column is filled" {
  expect deck.read("id,prompt,answer,note\n,,,later") fails deck.InvalidCard { line: 2, .. }
}
