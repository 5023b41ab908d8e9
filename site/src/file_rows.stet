// Reads the rows of a CSV file, and refuses one that's wrong in itself. A row either counts a
// combination's devices, or reports sign-ins by one tester.
import csv
import unicode
import ./apostrophes
import ./combination { Combination, Facet }
import ./device { Build, Trial, max_build }
import ./names
import ./problem { Problem, problem_at }
import ./rollout { Rollout }

const needed_in_counts: List<Text> = [
  "system", "browser", "reader", "task", "devices", "tester", "sign_ins", "failures",
]

const needed_in_results = needed_in_counts.filter(column => column != "devices")

// These keep the page responsive, and its sums far from overflowing.
const max_groups = 1000
pub const max_count = 10_000_000

pub data Count { line: Int, combination: Combination, devices: Int, fixed_in: Build? }
pub data Report { line: Int, combination: Combination, tester: Text, trial: Trial, build: Build? }

// A file of counts has both kinds of row.
pub fn read_counts(text: Str) -> (List<Count>, List<Report>) fails Problem {
  var counts = List<Count>(), reports = List<Report>(), spellings = Spellings {}
  for_each_row(text, needed_in_counts, row => {
    combination = spellings.combination_in(row)
    has_count = is_count(row)
    if has_count == is_report(row) {
      fail problem_at(row.line, "fill in either devices, or else tester, sign_ins and failures.")
    }

    if has_count {
      if count_in(row, combination) is some(count) { counts.push(count) }
    } else if report_in(row, combination, edit spellings) is some(report) {
      reports.push(report)
    }
  })

  if counts.is_empty() { fail Problem { message: "No row has a count of devices." } }
  if counts.size > max_groups {
    fail Problem { message: "There are more than {max_groups.with_commas()} combinations." }
  }

  (counts, reports)
}

// A file of results has only reports, and they take the fleet's spelling of any name that it has.
pub fn read_results(text: Str, fleet: Rollout) -> List<Report> fails Problem {
  var reports = List<Report>(), spellings = Spellings.of(fleet)
  for_each_row(text, needed_in_results, row => {
    combination = spellings.combination_in(row)
    if is_count(row) {
      fail problem_at(row.line, "results can't have a count of devices.")
    }

    if report_in(row, combination, edit spellings) is some(report) { reports.push(report) }
  })

  if reports.is_empty() { fail Problem { message: "No row has any sign-ins." } }
  reports
}

// Checks the file's layout and its header, and then visits each row that isn't blank.
fn for_each_row(text: Str, needed: [Text], visit: fn(csv.Reader) fails Problem) {
  if unicode.trim(text).is_empty() { fail Problem { message: "The file is empty." } }
  {
    separator = csv.guess_separator(text)
    repaired = csv.repair(text, separator)
    if first_row_with_line_break(repaired, separator) is some(line) {
      fail problem_at(line, "a cell runs over more than one line. Look for a stray quote.")
    }

    var reader = csv.named_reader(repaired, separator)
    reader.rename_columns(names.key)
    missing = needed.filter(column => not reader.names.has(column))
    if not missing.is_empty() {
      fail problem_at(reader.line, "the header lacks {missing.join(", ")}.")
    }

    while reader.next() {
      if not reader.row.all(names.is_blank) { visit(reader) }
    }
  } catch csv.ParseError(error) {
    fail problem_at(error.line, "this isn't valid CSV ({error.kind.message()}).")
  }
}

// Returns the line on which that row starts. Two stray quotes make one cell of all the rows between
// them, which can also spoil the row in other ways, so this is looked for first.
fn first_row_with_line_break(text: Str, separator: csv.Separator) -> Int? {
  if not text.has('"') { return none }
  var reader = csv.reader(text, separator)
  loop {
    has_row = reader.next() catch error {
      // A fault on the row's first line is no line break, and is reported when the row is read.
      return if error.line > reader.line { reader.line } else { none }
    }

    if not has_row { return none }
    if reader.row.any(it => it.has('\n') or it.has('\r')) { return reader.line }
  }
}

fn is_count(row: csv.Reader) -> Bool { not cell(row, "devices").is_empty() }

fn is_report(row: csv.Reader) -> Bool {
  not names.is_blank(cell(row, "tester"))
    or ["sign_ins", "failures"].any(column => not cell(row, column).is_empty())
}

// A row that counts no devices adds nothing.
fn count_in(row: csv.Reader, take combination: Combination) -> Count? {
  (devices, fixed_in) = (number(row, "devices"), build_in(row, "fixed_in"))
  if devices == 0 { return none }
  Count { line: row.line, combination, devices, fixed_in }
}

// A row that reports no sign-ins adds nothing.
fn report_in(row: csv.Reader, take combination: Combination, edit spellings: Spellings) -> Report? {
  tester = spellings.name_in(row, "tester")
  (sign_ins, failures) = (number(row, "sign_ins"), number(row, "failures"))
  if failures > sign_ins {
    fail problem_at(row.line, "there are more failures than sign-ins.")
  }

  build = build_in(row, "build")
  if sign_ins == 0 { return none }
  Report { line: row.line, combination, tester, trial: Trial { sign_ins, failures }, build }
}

// The first spelling of each name, by its column and its key.
type Spellings { first: Map<(Text, Text), Text> = Map() }

fn Spellings.of(fleet: Rollout) -> Spellings {
  var first = Map<(Text, Text), Text>()
  for group in fleet.groups {
    for facet in Facet.all {
      name = group.combination.value(facet)
      first[(facet.name, names.key(name))] = name
    }
  }

  for name, _ in fleet.devices { first[("tester", names.key(name))] = name }
  Spellings { first }
}

fn Spellings.combination_in(edit self, row: csv.Reader) -> Combination {
  Combination {
    system: @name_in(row, "system"),
    browser: @name_in(row, "browser"),
    reader: @name_in(row, "reader"),
    task: @name_in(row, "task"),
  }
}

// Returns a name as its column first spelled it, so that "LT-7" and "lt-7" are one tester.
fn Spellings.name_in(edit self, row: csv.Reader, column: Str) -> Text {
  typed = cell(row, column)
  if names.is_blank(typed) { fail problem_at(row.line, "{column} is blank.") }
  @first.get_or_insert((column, names.key(typed)), typed)
}

fn number(row: csv.Reader, column: Str) -> Int {
  if cell(row, column).bytes.parse_digits(10) is some(count) and count <= max_count { return count }
  fail problem_at(
    row.line,
    "{column} has to be a whole number from 0 to {max_count.with_commas()}.",
  )
}

// This is none if the cell is blank.
fn build_in(row: csv.Reader, column: Str) -> Build? {
  typed = cell(row, column)
  if typed.is_empty() { return none }
  if typed.bytes.parse_digits(10) is some(number) and Build.of(number) is some(build) {
    return build
  }

  fail problem_at(
    row.line,
    "{column} has to be a whole number from 1 to {max_build.with_commas()}.",
  )
}

// A column that the header may leave out is blank if it does.
fn cell(row: csv.Reader, column: Str) -> Text {
  written = row.get(column) else return ""
  unicode.trim(apostrophes.unescaped(written))
}
