type Cell = Text
  where it.chars.all(c => not c.is_space() and not c.is_unsafe_to_print()) and it.size > 0

test "cells without marks are lined up as the library does it" (cells: List<[Cell; 3]>) {
  rows = cells.map(row => row.map(cell => Text(cell)))
  if rows.is_empty() { return }

  headings: List<List<Text>> = [["From", "Owed", "Reason"]]
  lines = unicode.format_table(headings + rows, [:left, :right, :left])
  expect Sheet { title: "Title", columns: [:from, :owed, :reason], rows }.lay_out()
    == "Title\n" + lines.lines().map(line => "  {line}\n").join("")
}
