// Writes a wave as a list for whoever recruits its testers.
import csv
import ./document { Document }
import ./rollout { Group }
import ./spreadsheet { Content, byte_order_mark, number_cell }
import ./wave { Wave }

// A column's name is its heading.
table Column  | content: Content {
  system      | :names
  browser     | :names
  reader      | :names
  task        | :names
  devices     | :numbers
  testers     | :numbers
  new_testers | :numbers
  fixed_in    | :numbers
  retest      | :names
}

// A row either names one of a group's retests, or asks it for new testers.
data Row { group: read Group, retest: Text = "", new_testers: Int = 0 }

fn Row.cell(self, column: Column) -> Text {
  match column {
    :system => @group.combination.system
    :browser => @group.combination.browser
    :reader => @group.combination.reader
    :task => @group.combination.task
    :devices => number_cell(@group.devices)
    :testers => number_cell(@group.testers)
    :new_testers => number_cell(@new_testers)
    :fixed_in => number_cell(@group.fixed_in)
    :retest => @retest
  }
}

fn Row.cells(self) -> List<Text> { Column.all.map(column => @cell(column)) }

pub fn wave_file(wave: Wave) -> Document {
  var out = csv.Writer.for_people(',', Column.all.map(column => column.content.format))
  out.write_row(Column.all.map(column => Text(column.name)))
  for ask in wave.asks {
    for retest in ask.retests {
      out.write_row(Row { group: ask.group, retest: retest.name }.cells())
    }

    if ask.new_testers() > 0 {
      out.write_row(Row { group: ask.group, new_testers: ask.new_testers() }.cells())
    }
  }

  Document { name: "next-wave.csv", text: byte_order_mark + out.take_text() }
}
