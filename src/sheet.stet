// A table of the report, and how it's laid out.
import unicode

pub type Align = left | right

pub table Column | heading: Str             | align: Align {
  party          | "Party"                  | :left
  from           | "From"                   | :left
  to             | "To"                     | :left
  owed           | "Owed"                   | :right
  paid           | "Paid"                   | :right
  unpaid         | "Unpaid"                 | :right
  cash           | "Cash"                   | :right
  receives       | "Receives"               | :right
  pays           | "Pays"                   | :right
  net            | "Net"                    | :right
  keeps          | "Keeps"                  | :right
  owes           | "Owes"                   | :right
  share          | "Share paid"             | :right
  own_gap        | "Own gap"                | :right
  round          | "Round"                  | :right
  fraction       | "Fraction of each claim" | :left
  underpaid_by   | "Underpaid by"           | :left
  offset         | "Offset"                 | :right
  sent           | "Sent"                   | :right
  step           | "Step"                   | :right
  amount         | "Amount"                 | :right
  reason         | "Reason"                 | :left
}

pub data Sheet { title: Text, columns: List<Column>, rows: List<List<Text>> }
  where rows.all(cells => cells.size == columns.size)

// The text in a row that's under a column's heading.
pub spec fn Sheet.cell(self, row: Int, column: Column) -> [u8] {
  cells = @rows.get(row) else return []
  at = @columns.find(column) else return []
  if at < cells.size { cells[at].bytes } else { [] }
}

pub fn Sheet.with_rows(self, take rows: List<List<Text>>) -> Sheet {
  Sheet { title: @title, columns: @columns, rows }
}

pub fn Sheet.lay_out(self) -> Text {
  claim never panics

  if @rows.is_empty() { return "{@title}\n  None.\n" }

  var all_rows: List<List<Text>> = [@columns.map(column => Text(column.heading))]
  all_rows.extend(@rows)

  // unicode.format_table would leave out the marks around a right-to-left name.
  var lines = List<Text>.filled(all_rows.size, "")
  for at, column in @columns {
    var width = 0
    for cells in all_rows { width = max(width, unicode.display_width(cells[at])) }
    for row, cells in all_rows { lines[row].add("  {column.pad(cells[at], width)}") }
  }

  "{@title}\n" + lines.map(line => "{line.trim_end()}\n").join("")
}

fn Column.pad(self, cell: Str, width: Int) -> Text {
  match @align {
    :left => unicode.pad_end(cell, width)
    :right => unicode.pad_start(cell, width)
  }
}

pub fn lay_out_all(sheets: [Sheet]) -> Text { sheets.map(sheet => sheet.lay_out()).join("\n") }
