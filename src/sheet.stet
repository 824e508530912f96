// A table of results, which is printed in columns or as CSV.

import csv
import unicode

pub data Column { title: Text, align: unicode.Align }
pub data Sheet { columns: List<Column>, rows: List<List<Text>> }

pub fn words(title: Str) -> Column { Column { title, align: :left } }
pub fn numbers(title: Str) -> Column { Column { title, align: :right } }

// Whether there's a column with this title, and this row has `text` under it.
pub spec fn Sheet.has_cell(self, row: Int, title: Str, text: Str) -> Bool {
  0 <= row < @rows.size
    and @rows[row].size == @columns.size
    and @columns.any(column => column.title == title)
    and every at, column in @columns { column.title != title or @rows[row][at] == text }
}

fn Sheet.with_titles(self) -> List<List<Text>> { [@columns.map(column => column.title)] + @rows }

pub fn Sheet.aligned(self) -> Text {
  unicode.format_table(@with_titles(), @columns.map(column => column.align))
}

pub fn Sheet.as_csv(self) -> Text {
  var writer = csv.Writer.for_people(',', line_ending: :lf)
  for row in @with_titles() { writer.write_row(row) }
  writer.take_text()
}
