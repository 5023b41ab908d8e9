// What both downloads do for the spreadsheet that opens them.
import csv

// Without this at the start of a file, Excel garbles its accents.
pub const byte_order_mark = "\u{feff}"

// A column of names is written as words, so that a spreadsheet doesn't turn 10.10 into 10.1.
pub table Content | format: csv.ColumnFormat {
  names           | :words
  numbers         | :general
}

pub fn number_cell(number: Int?) -> Text {
  if number is some(it) { "{it}" } else { "" }
}
