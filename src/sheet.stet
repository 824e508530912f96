// A table of results, which is printed in columns or as CSV.

import csv
import unicode

pub data Column { title: Text, align: unicode.Align }
pub data Sheet { columns: List<Column>, rows: List<List<Text>> }

pub fn words(title: Str) -> Column { Column { title, align: :left } }
pub fn numbers(title: Str) -> Column { Column { title, align: :right } }

fn Sheet.with_titles(self) -> List<List<Text>> { [@columns.map(column => column.title)] + @rows }

pub fn Sheet.aligned(self) -> Text {
  unicode.format_table(@with_titles(), @columns.map(column => column.align))
}

pub fn Sheet.as_csv(self) -> Text {
  var writer = csv.Writer.for_people(',', line_ending: :lf)
  for row in @with_titles() { writer.write_row(row) }
  writer.take_text()
}
