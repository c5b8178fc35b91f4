// CSV files that people keep by hand or in a spreadsheet.
import csv
import unicode

pub data Mistake { line: Int, message: Text }

pub type Row { pub readonly line: Int, cells: Map<Text, Text> }

// Returns a cell of one of the columns that were asked for. It's never blank.
pub fn Row.cell(self, column: Str) -> Str {
  @cells.get(column) else panic("the column was given to `read`")
}

pub fn Row.mistake(self, message: Str) -> Mistake { Mistake { line: @line, message } }

// Passes each row that isn't empty to `handle`. Columns are found by name, and others are ignored.
pub fn read(text: Str, columns: [Str], handle: fn(Row) fails Mistake) {
  {
    var reader = csv.named_reader(text, ',')
    refuse_hidden_rows(reader.names, columns, line: 1)
    reader.rename_columns(name => name.trim().lower_ascii())
    for column in columns {
      if not reader.names.any(name => name == column) {
        fail Mistake { line: 1, message: "the header has no column named {column}" }
      }
    }

    while reader.next() {
      refuse_hidden_rows(reader.row, columns, reader.line)
      if not reader.row.all(cell => cell.is_blank()) { handle(current_row(reader, columns)) }
    }
  } catch csv.ParseError(e) {
    fail Mistake { line: e.line, message: "{e.kind.message()}" }
  }
}

// Two stray quotes, such as ditto marks, are valid CSV for one cell that joins the rows from the
// first to the second. However short those rows are, each has commas between its needed cells.
fn refuse_hidden_rows(cells: [Text], columns: [Str], line: Int) {
  if cells.join(",").lines().count(typed => typed.count(",") + 1 >= columns.size) > 1 {
    fail Mistake {
      line,
      message: "a quote runs past the end of this line, and may hide other rows",
    }
  }
}

fn current_row(reader: csv.Reader, columns: [Str]) -> Row {
  var row = Row { line: reader.line, cells: Map() }
  for column in columns {
    cell = unicode.trim(reader.get(column) else panic("the header has this column"))
    if cell.is_empty() { fail row.mistake("the column {column} is blank") }
    row.cells[column] = cell
  }

  row
}
