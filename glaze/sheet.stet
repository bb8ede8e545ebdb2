// A CSV file, as a potter saves it from a spreadsheet.
pub module

import csv
import unicode
import ./catalog { Number }
import ./names { is_blank_name, name_key }

pub data Mistake { file: Text, line: Size, message: Text }

Mistake is Shown {
  fn text(self) -> Text { "{@file}, line {@line}: {@message}" }
}

internal data Cell { column: Text, text: Text }

// A row holds only the cells that are filled in, by the keys of their columns' names.
internal data Row { file: Text, line: Size, cells: Map<Text, Cell> }

// Two ditto marks (") are read as the quotes around one cell, which swallows the rows between them.
// So where a lost row could pass a glaze, each row has to be on one line.
internal type Layout = one_line_rows | any_rows

// Skips empty rows. Fails if one of the `required` columns is missing, since its cells would
// otherwise all seem blank.
internal fn each_row(
  file: Str,
  text: Str,
  required: [Str],
  layout: Layout,
  handle: fn(Row) fails Mistake,
) fails Mistake {
  {
    var reader = csv.named_reader(text, ',')
    columns = reader.names.map(name => copy unicode.trim(name))
    reader.rename_columns(name_key)
    if required.first_where(name => not reader.names.has(name)) is some(missing) {
      fail Mistake { file, line: reader.line, message: "there is no column called {missing}" }
    }

    while next_row(edit reader, file, layout) {
      var row = Row { file, line: reader.line, cells: Map() }
      for at, written in reader.row {
        cell = Cell { column: columns[at], text: unicode.trim(written) }
        if cell.text.is_empty() { continue }
        if reader.names[at].is_empty() { fail row.mistake("column {at + 1} has no heading") }
        row.cells[reader.names[at]] = cell
      }

      if not row.cells.is_empty() { handle(row) }
    }
  } catch csv.ParseError(e) {
    fail Mistake { file, line: e.line, message: "{e.kind.message()}" }
  }
}

fn next_row(edit reader: csv.Reader, file: Str, layout: Layout) -> Bool {
  if layout == :any_rows { return reader.next() }

  // The parser may only notice a ditto mark at the next quote, many lines further on.
  has_row = reader.next() catch e {
    fail Mistake { file, line: reader.line, message: "{e.kind.message()}" }
  }

  if has_row and reader.row.any(cell => cell.has('\n') or cell.has('\r')) {
    message = "a cell runs over more than one line, perhaps from a ditto mark (\")"
    fail Mistake { file, line: reader.line, message }
  }

  has_row
}

internal fn Row.mistake(self, message: Str) -> Mistake {
  Mistake { file: @file, line: @line, message }
}

internal fn Row.text(self, column: Str) -> Text fails Mistake {
  cell = @cells.get(column) else fail @mistake("{column} is blank")
  if is_blank_name(cell.text) { fail @mistake("{column} is blank") }
  cell.text
}

internal fn Row.number(self, column: Str) -> Number fails Mistake {
  @optional_number(column) else fail @mistake("{column} is blank")
}

internal fn Row.optional_number(self, column: Str) -> Number? fails Mistake {
  cell = try @cells.get(column)
  number = Number.read(cell.text) else fail @mistake(
    "{cell.column} must be a number with up to 12 digits before the point and 6 after it"
  )
  if number < 0 { fail @mistake("{cell.column} can't be negative") }
  number
}
