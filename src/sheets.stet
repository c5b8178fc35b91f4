// CSV files that people keep by hand or in a spreadsheet.
import csv
import unicode

pub data Mistake { line: Int, message: Text }

pub type Row { pub readonly line: Int, cells: Map<Text, Text> }

// Returns a cell of one of the columns that were asked for. It's never blank.
pub fn Row.cell(self, column: Str) -> Str {
  @cells.get(column) else panic("the column was given to `read`")
}

pub fn Row.mistake(self, message: Str) -> Mistake { Mistake { line: @line, message } }

// Passes each row that isn't empty to `handle`. Columns are found by name, and others are ignored.
pub fn read(text: Str, columns: [Str], handle: fn(Row) fails Mistake) {
  {
    var reader = csv.reader(text, ',')
    names: List<Text> = if next_filled_row(edit reader, columns) {
      reader.row.map(name => unicode.trim(name).lower_ascii())
    } else {
      []
    }

    positions = Map.of(columns, column => (Text(column), find_column(names, column, reader.line)))
    while next_filled_row(edit reader, columns) {
      if reader.row.size != names.size {
        fail csv.ParseError { line: reader.line, kind: :wrong_cell_count }
      }

      handle(current_row(reader, positions))
    }
  } catch csv.ParseError(e) {
    fail Mistake { line: e.line, message: "{e.kind.message()}" }
  }
}

// Moves to the next row that isn't empty, and returns false if there is none.
fn next_filled_row(edit reader: csv.Reader, columns: [Str]) -> Bool {
  while reader.next() {
    refuse_hidden_rows(reader.row, columns, reader.line)
    if not reader.row.all(cell => cell.is_blank()) { return true }
  }

  false
}

fn find_column(names: [Text], column: Str, line: Int) -> Size {
  if names.count(name => name == column) > 1 {
    fail Mistake { line, message: "the header has two columns named {column}" }
  }

  names.find_where(name => name == column)
    else fail Mistake { line, message: "the header has no column named {column}" }
}

// Two stray quotes, such as ditto marks, are valid CSV for one cell that joins the rows from the
// first to the second. However short those rows are, each has commas between its needed cells.
fn refuse_hidden_rows(cells: [Text], columns: [Str], line: Int) {
  if cells.join(",").lines().count(typed => typed.count(",") + 1 >= columns.size) > 1 {
    fail Mistake {
      line,
      message: "a quote runs past the end of this line, and may hide other rows",
    }
  }
}

fn current_row(reader: csv.Reader, positions: Map<Text, Size>) -> Row {
  var row = Row { line: reader.line, cells: Map() }
  for column, at in positions {
    cell = unicode.trim(reader.row.get(at) else panic("the row is as wide as the header"))
    if cell.is_blank() { fail row.mistake("the column {column} is blank") }
    row.cells[column] = cell
  }

  row
}
