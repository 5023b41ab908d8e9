// Checks results and fixes against a plain list of every row that has been accepted. The model is
// worked out from the README alone.
import random
import ./device { Build }
import ./follow_up { Added }
import ./intake
import ./rollout { Rollout }
import ./tester_list { Listed }
import ./testing/files { counts_csv, reopened, results_csv }

// With so few devices and builds, rows often name the same ones.
pub type Name = ash | birch | cedar | dogwood | elm

pub data Row { name: Name, group: Int, sign_ins: Int, failures: Int, given_build: Int? }

fn Row.build(self) -> Int { @given_build else 1 }

// Builds rise as the steps go by, so that a group is often fixed several times.
fn draw_build(edit rng: random.Rng, step: Int) -> Build { 1 + rng.below(2 + step / 4) }

// Elm is in the second group. Now and then a row has a device in the other one, or has no build.
fn draw_row(edit rng: random.Rng, step: Int) -> Row {
  name = Name.all[rng.below(5)]
  sign_ins = rng.below(4)
  Row {
    name,
    group: (Int(name == :elm) + Int(rng.below(30) == 0)) % 2,
    sign_ins,
    failures: rng.below(sign_ins + 1),
    given_build: if rng.below(15) == 0 { none } else { Int(draw_build(edit rng, step)) },
  }
}

pub fn Row.text(self) -> Text {
  name = if @sign_ins == 2 { " {@name.name.upper_ascii()}" } else { "{@name.name}" }
  build = if @given_build is some(given) { "{given}" } else { "" }
  "a,b,c,{@group},{name},{@sign_ins},{@failures},{build}"
}

// A group's fix is 0 until it has one.
data Ledger { sizes: List<Int>, fixes: List<Int> = [0, 0], rows: List<Row> = [] }

fn Ledger.is_set_aside(self, row: Row) -> Bool { row.build() < @fixes[row.group] }

fn Ledger.counted(self, id: Int) -> List<Row> {
  @rows.filter(row => row.group == id and not @is_set_aside(row))
}

// The devices that these rows name, in the order of their first rows.
fn names_in(rows: [Row]) -> List<Name> {
  var found = List<Name>()
  for row in rows {
    if not found.has(row.name) { found.push(row.name) }
  }

  found
}

fn Ledger.testers(self, id: Int) -> List<Name> { names_in(@counted(id)) }

fn Ledger.failed(self, id: Int) -> List<Name> {
  names_in(@counted(id).filter(it => it.failures > 0))
}

fn Ledger.awaiting(self, id: Int) -> List<Name> {
  names_in(@rows.filter(row => row.group == id and @is_set_aside(row) and row.failures > 0))
    .filter(name => not @testers(id).has(name))
}

// A sheet's lines for some devices, as a name, its sign-ins and its failures in these rows.
fn Ledger.lines(self, names: [Name], rows: [Row]) -> List<(Text, Int, Int)> {
  names_in(@rows)
    .filter(name => names.has(name))
    .map(name => {
      own = rows.filter(row => row.name == name)
      (Text(name.name), own.sum(row => row.sign_ins), own.sum(row => row.failures))
    })
    .sorted_by(line => (-line.2, -line.1))
}

// This is none if the file has to be refused.
fn Ledger.add(edit self, file: [Row]) -> Added? {
  trials = file.filter(row => row.sign_ins > 0)
  all = @rows + trials
  if trials.is_empty()
      or trials.any(row => row.given_build is none and @fixes[row.group] > 0)
      or (trials.any(row => row.given_build is none) and all.any(row => row.build() > 1))
      or all.any(a => all.any(b => a.name == b.name and a.group != b.group))
      or [0, 1].any(id => names_in(all.filter(row => row.group == id)).size > @sizes[id]) {
    return none
  }

  before = copy self
  @rows = all
  Added {
    testers: [0, 1].sum(id => @testers(id).count(name => not before.testers(id).has(name))),
    newly_failed: [0, 1].sum(id => @failed(id).count(name => not before.failed(id).has(name))),
    rows_set_aside: trials.count(row => @is_set_aside(row)),
  }
}

fn Ledger.fix(edit self, id: Int, build: Int) -> Bool {
  is_allowed = not @failed(id).is_empty()
    and not @rows.any(row => row.group == id and row.failures > 0 and row.build() >= build)
  if is_allowed { @fixes[id] = build }
  is_allowed
}

fn plain(lines: [Listed]) -> List<(Text, Int, Int)> {
  lines.map(line => (line.name.lower_ascii(), line.trial.sign_ins, line.trial.failures))
}

fn expect_agreement(rollout: Rollout, ledger: Ledger) {
  expect rollout.awaiting_count() == ledger.awaiting(0).size + ledger.awaiting(1).size
  for id, group in rollout.groups {
    counted = ledger.counted(id)
    expect (group.fixed_in else 0) == ledger.fixes[id]
    expect (group.testers, group.failed, group.sign_ins)
      == (ledger.testers(id).size, ledger.failed(id).size, counted.sum(row => row.sign_ins))
    expect (rollout.failed_on(id) else 0)
      == (counted.filter(row => row.failures > 0).map(row => row.build()).max() else 0)
    expect plain(tester_list.choose(rollout, id)) == ledger.lines(ledger.testers(id), counted)
    expect plain(tester_list.awaiting_on_sheet(rollout, id).lines)
      == ledger.lines(ledger.awaiting(id), ledger.rows)
    expect plain(tester_list.awaiting_by_group(rollout)[id])
      == ledger.lines(ledger.awaiting(id), ledger.rows)
  }
}

pub fn with_rows(rollout: Rollout, rows: [Row]) -> (Rollout, Added)? {
  follow_up.with_results(rollout, results_csv(rows.map(Row.text), more: ",build")) catch _ { none }
}

test "in any order of results, fixes and downloads, a fleet agrees with a list of its rows" (
  seed: u32,
) {
  var rng = random.new(seed)
  size = 3 + rng.below(3)
  var rollout = intake.parse(counts_csv(["a,b,c,0,{size},,,", "a,b,c,1,1,,,"]))
  var ledger = Ledger { sizes: [size, 1] }
  for step in 0..30 {
    if rng.below(2) == 0 {
      rows = List.filled_by(1 + rng.below(3), _ => draw_row(edit rng, step))
      found = with_rows(rollout, rows)
      expect found.map(it => it.1) == ledger.add(rows)
      if found is some((after, _)) { rollout = after }
    } else {
      (id, build) = (rng.below(2), draw_build(edit rng, step))
      fixed: Rollout? = follow_up.with_fix(rollout, id, build) catch _ { none }
      expect (fixed is not none) == ledger.fix(id, build)
      if fixed is some(after) { rollout = after }
    }

    expect_agreement(rollout, ledger)
    again = reopened(rollout)
    expect again == rollout and again.devices.keys() == rollout.devices.keys()
    if rng.below(4) == 0 { rollout = again }
  }
}
