// Writes a fleet's counts, as a file that opens again as the same fleet.
import csv
import ./combination { Combination }
import ./device { Trial }
import ./document { Document, max_bytes }
import ./file_rows { max_count }
import ./rollout { Rollout }
import ./spreadsheet { Content, byte_order_mark, number_cell }

// A column's name is its heading.
table Column | content: Content | is_about_builds: Bool {
  system     | :names           | false
  browser    | :names           | false
  reader     | :names           | false
  task       | :names           | false
  devices    | :numbers         | false
  tester     | :names           | false
  sign_ins   | :numbers         | false
  failures   | :numbers         | false
  build      | :numbers         | true
  fixed_in   | :numbers         | true
}

// A row either counts a combination's devices or reports a tester's sign-ins, and leaves the other
// kind's cells blank.
data Row {
  combination: Combination,
  devices: Text = "",
  fixed_in: Text = "",
  tester: Text = "",
  sign_ins: Text = "",
  failures: Text = "",
  build: Text = "",
}

fn Row.cell(self, column: Column) -> Text {
  match column {
    :system => @combination.system
    :browser => @combination.browser
    :reader => @combination.reader
    :task => @combination.task
    :devices => @devices
    :tester => @tester
    :sign_ins => @sign_ins
    :failures => @failures
    :build => @build
    :fixed_in => @fixed_in
  }
}

// A list that starts at its full size is quicker than `map`, and there can be 250,000 rows.
fn Row.cells(self, columns: [Column]) -> List<Text> {
  var cells: List<Text> = List.filled(columns.size, "")
  for at, column in columns { cells[at] = @cell(column) }
  cells
}

// Whether a fleet's counts, written afresh, are small enough to open again.
pub fn fits(rollout: Rollout) -> Bool { write(rollout).size <= max_bytes }

// The counts to download for a fleet that was read from `original`, or is made up if that's none.
pub fn counts_file(rollout: Rollout, original: Document?) -> Document {
  // The counts of a file that was small enough to open are small enough to open again.
  claim if original is some(file) and file.text.size <= max_bytes { result.text.size <= max_bytes }

  // A fleet that has been changed always fits, so it never gets the original, which lacks the
  // change.
  claim if fits(rollout) {
    result.text == write(rollout) and result.text.size <= max_bytes
  }

  // Writing can add quotes and line ends, so a file that opened may not fit.
  text = write(rollout)
  if text.size > max_bytes and original is some(file) { return file }
  Document { name: "usage-counts.csv", text }
}

fn write(rollout: Rollout) -> Text {
  columns = columns_for(rollout)
  var out = csv.Writer.for_people(',', columns.map(column => column.content.format))
  out.write_row(columns.map(column => Text(column.name)))
  for group in rollout.groups {
    row = Row {
      combination: group.combination,
      devices: "{group.devices}",
      fixed_in: number_cell(group.fixed_in),
    }

    out.write_row(row.cells(columns))
  }

  for tester, device in rollout.devices {
    combination = rollout.groups[device.group].combination
    for build, total in device.trials {
      for trial in split_into_rows(total) {
        row = Row {
          combination,
          tester,
          sign_ins: "{trial.sign_ins}",
          failures: "{trial.failures}",
          build: "{build}",
        }

        out.write_row(row.cells(columns))
      }
    }
  }

  byte_order_mark + out.take_text()
}

// The columns about builds are left out until there's a fix, or a build other than 1.
fn columns_for(rollout: Rollout) -> List<Column> {
  has_builds = rollout.groups.any(group => group.fixed_in is not none)
    or rollout.devices.any((_, device) => device.latest_build > 1)
  Column.all.filter(column => has_builds or not column.is_about_builds)
}

// A tester's rows can add up to more than any one row may hold.
fn split_into_rows(total: Trial) -> List<Trial> {
  var parts = List<Trial>(), sign_ins = total.sign_ins, failures = total.failures
  while sign_ins > 0 {
    part = Trial { sign_ins: min(sign_ins, max_count), failures: min(failures, max_count) }
    parts.push(part)
    sign_ins -= part.sign_ins
    failures -= part.failures
  }

  parts
}
