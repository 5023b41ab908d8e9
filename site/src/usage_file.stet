// Reads a rollout from CSV. A row either counts a combination's devices, or reports
// sign-ins by one tester. A file of results has only the second kind.
import csv
import unicode
import ./combination { Combination, Facet }
import ./device { Build, Trial, max_build }
import ./names
import ./problem { Problem, problem_at }
import ./rollout { Refusal, Rollout }

const columns: List<Text> = [
  "system", "browser", "reader", "task", "devices", "tester", "sign_ins", "failures",
]

// These keep the page responsive, and its sums far from overflowing.
const max_groups = 1000
pub const max_count = 10_000_000

data Count { line: Int, combination: Combination, devices: Int, fixed_in: Build? }
data Report { line: Int, combination: Combination, tester: Text, trial: Trial, build: Build? }

type Kind = counts | results

type Rows {
  kind: Kind,
  counts: List<Count> = [],
  reports: List<Report> = [],
  spellings: Map<(Text, Text), Text> = Map(),
}

pub fn parse(text: Str) -> Rollout fails Problem {
  rows = read_file(text, Rows { kind: :counts })
  if rows.counts.is_empty() { fail Problem { message: "No row has a count of devices." } }
  if rows.counts.size > max_groups {
    fail Problem { message: "There are more than {max_groups.with_commas()} combinations." }
  }

  var rollout = Rollout()
  for count in rows.counts {
    _ = rollout.add_group(
      count.combination,
      count.devices,
      fixed_in: count.fixed_in,
    ) catch refusal {
      fail problem_at(count.line, explain(refusal, :counts))
    }
  }

  _ = record_all(edit rollout, rows)
  rollout
}

// Returns the rollout with a file's results added, and how many of its rows were set aside.
pub fn add_results(take rollout: Rollout, text: Str) -> (Rollout, Int) fails Problem {
  rows = read_file(text, Rows { kind: :results, spellings: spellings_in(rollout) })
  if rows.reports.is_empty() { fail Problem { message: "No row has any sign-ins." } }
  set_aside = record_all(edit rollout, rows)
  (rollout, set_aside)
}

fn spellings_in(rollout: Rollout) -> Map<(Text, Text), Text> {
  var spellings = Map<(Text, Text), Text>()
  for group in rollout.groups {
    for facet in Facet.all {
      name = group.combination.value(facet)
      spellings[(facet.name, names.key(name))] = name
    }
  }

  for name, _ in rollout.devices { spellings[("tester", names.key(name))] = name }
  spellings
}

// Returns how many of the reports were set aside.
fn record_all(edit rollout: Rollout, rows: Rows) -> Int {
  // A failure with no build counts, and its device has no trial on a later build. So any fix that
  // sets it aside sets all of that device's passes aside too.
  claim if succeeds {
    every report in rows.reports {
      if report.build is none and report.trial.failures > 0 {
        rollout.devices.get(report.tester) is some(device)
          and rollout.groups[device.group].has_failed_tester(device)
          and device.has_failed_since(device.latest_build)
      }
    }
  }

  ids = Map.of(rollout.groups, group => (group.combination, group.id))
  latest = latest_build(rollout, rows.reports)
  var set_aside = 0
  for at, report in rows.reports {
    invariant every _, device in rollout.devices { device.latest_build <= latest }
    invariant every done in rows.reports[..at] {
      if done.build is none and done.trial.failures > 0 {
        latest == 1
          and rollout.devices.get(done.tester) is some(device)
          and rollout.groups[device.group].fixed_in is none
          and device.has_failed_since(1)
      }
    }

    id = ids.get(report.combination)
      else fail problem_at(report.line, "{no_such_group(rows.kind)} {report.combination.label()}.")

    // Taking this for build 1 could set a new failure aside.
    if report.build is none and rollout.groups[id].fixed_in is some(fix) {
      fail problem_at(report.line, "give the build, as this combination was fixed in build {fix}.")
    }

    // Or it could let a pass from before a failure stand as its retest.
    if report.build is none and latest > 1 {
      fail problem_at(
        report.line,
        "give the build, as other sign-ins ran on build {latest}, and these could be from before or after them.",
      )
    }

    build = report.build else 1
    rollout.record(report.tester, id, report.trial, build: build) catch refusal {
      fail problem_at(report.line, explain(refusal, rows.kind))
    }

    if build < rollout.groups[id].first_build() { set_aside += 1 }
  }

  set_aside
}

// The highest build of any sign-in, whether or not it's set aside.
fn latest_build(rollout: Rollout, reports: [Report]) -> Build {
  claim every _, device in rollout.devices { device.latest_build <= result }
  claim every report in reports { (report.build else 1) <= result }

  builds = rollout.devices.map((_, device) => device.latest_build)
    + reports.filter_map(report => report.build)
  builds.max() else 1
}

table no_such_group(kind: Kind) -> Str {
  :counts  => "no row counts any devices for"
  :results => "the fleet has no"
}

table explain(refusal: Refusal, kind: Kind) -> Str {
  :counted_twice    | _        => "an earlier row already counts this combination's devices."
  :in_another_group | :counts  => "an earlier row has this tester in another combination."
  :in_another_group | :results => "this tester belongs to another combination."
  :too_many_testers | :counts  => "this combination has more testers than devices."
  :too_many_testers | :results => "this combination would have more named devices than it contains."
}

fn read_file(text: Str, take rows: Rows) -> Rows {
  read_rows(text, edit rows) catch csv.ParseError(error) {
    fail problem_at(error.line, "this isn't valid CSV ({error.kind.message()}).")
  }

  rows
}

fn read_rows(text: Str, edit rows: Rows) {
  if unicode.trim(text).is_empty() { fail Problem { message: "The file is empty." } }
  separator = csv.guess_separator(text)
  repaired = csv.repair(text, separator)
  if first_row_with_line_break(repaired, separator) is some(line) {
    fail problem_at(line, "a cell runs over more than one line. Look for a stray quote.")
  }

  var reader = csv.named_reader(repaired, separator)
  reader.rename_columns(names.key)
  needed = columns.filter(column => column != "devices" or rows.kind == :counts)
  missing = needed.filter(column => not reader.names.has(column))
  if not missing.is_empty() {
    fail problem_at(reader.line, "the header lacks {missing.join(", ")}.")
  }

  while reader.next() {
    if not reader.row.all(names.is_blank) { rows.add(reader) }
  }
}

// Returns the line on which that row starts. Two stray quotes make one cell of all the rows between
// them, which can also spoil the row in other ways, so this is looked for first.
fn first_row_with_line_break(text: Str, separator: csv.Separator) -> Int? {
  if not text.has('"') { return none }
  var reader = csv.reader(text, separator)
  loop {
    has_row = reader.next() catch error {
      // A fault on the row's first line is no line break, and is reported when the row is read.
      return if error.line > reader.line { reader.line } else { none }
    }

    if not has_row { return none }
    if reader.row.any(it => it.has('\n') or it.has('\r')) { return reader.line }
  }
}

// A row that counts no devices, or reports no sign-ins, adds nothing.
fn Rows.add(edit self, row: csv.Reader) {
  combination = Combination {
    system: @name(row, "system"),
    browser: @name(row, "browser"),
    reader: @name(row, "reader"),
    task: @name(row, "task"),
  }

  is_count = not cell(row, "devices").is_empty()
  is_report = not names.is_blank(cell(row, "tester"))
    or ["sign_ins", "failures"].any(column => not cell(row, column).is_empty())
  if is_count and @kind == :results {
    fail problem_at(row.line, "results can't have a count of devices.")
  }

  if is_count == is_report and @kind == :counts {
    fail problem_at(row.line, "fill in either devices, or else tester, sign_ins and failures.")
  }

  if is_count {
    (devices, fixed_in) = (number(row, "devices"), build_in(row, "fixed_in"))
    if devices > 0 {
      @counts.push(Count { line: row.line, combination, devices, fixed_in })
    }

    return
  }

  tester = @name(row, "tester")
  (sign_ins, failures) = (number(row, "sign_ins"), number(row, "failures"))
  if failures > sign_ins {
    fail problem_at(row.line, "there are more failures than sign-ins.")
  }

  build = build_in(row, "build")
  if sign_ins == 0 { return }
  trial = Trial { sign_ins, failures }
  @reports.push(Report { line: row.line, combination, tester, trial, build })
}

// Returns a name as its column first spelled it, so that "LT-7" and "lt-7" are one tester.
fn Rows.name(edit self, row: csv.Reader, column: Str) -> Text {
  typed = cell(row, column)
  if names.is_blank(typed) { fail problem_at(row.line, "{column} is blank.") }
  @spellings.get_or_insert((column, names.key(typed)), typed)
}

fn number(row: csv.Reader, column: Str) -> Int {
  if cell(row, column).bytes.parse_digits(10) is some(count) and count <= max_count { return count }
  fail problem_at(
    row.line,
    "{column} has to be a whole number from 0 to {max_count.with_commas()}.",
  )
}

// This is none if the cell is blank.
fn build_in(row: csv.Reader, column: Str) -> Build? {
  typed = cell(row, column)
  if typed.is_empty() { return none }
  if typed.bytes.parse_digits(10) is some(number) and Build.of(number) is some(build) {
    return build
  }

  fail problem_at(
    row.line,
    "{column} has to be a whole number from 1 to {max_build.with_commas()}.",
  )
}

// A column that the header may leave out is blank if it does.
fn cell(row: csv.Reader, column: Str) -> Text {
  written = row.get(column) else return ""

  // csv takes a ' off beside a tab where it wouldn't beside a space, which would split a name.
  unicode.trim(csv.unescape_formula(written.replace("\t", " ")))
}
