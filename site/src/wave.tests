import random
import ./combination { Combination }
import ./device { Build, Trial }
import ./testing/rollouts { rollout_of }

// Each ask, as its group's id and its number of devices.
fn asked(counts: [(Int, Int, Int)], limit: Limit, target: Target) -> List<(Int, Int)> {
  propose(rollout_of(counts), limit, target).asks.map(ask => (Int(ask.group.id), ask.devices))
}

test "the largest untested groups come first, and the last gets the room that's left" {
  counts = [(50, 0, 0), (9000, 2, 0), (700, 0, 0), (300, 0, 0)]
  expect asked(counts, 25, 10) == [(2, 10), (3, 10), (0, 5)]
  expect asked(counts, 10, 10) == [(2, 10)]
}

test "a small group is asked for no more than it has" {
  expect asked([(3, 0, 0), (1, 0, 0), (4, 3, 0), (2, 2, 0)], 100, 10) == [(0, 3), (1, 1), (2, 1)]
}

test "spare room tops up groups that have few testers, unless one has failed" {
  counts = [(100, 4, 0), (900, 2, 1), (500, 12, 0), (20, 0, 0), (300, 9, 0)]
  expect asked(counts, 100, 10) == [(3, 10), (4, 1), (0, 6)]
}

test "groups of one size keep their order" {
  expect asked([(40, 0, 0), (40, 0, 0), (40, 0, 0)], 15, 10) == [(0, 10), (1, 5)]
}

test "a wave can be empty" {
  expect asked([], 100, 10).is_empty()
  expect asked([(40, 0, 0)], 0, 10).is_empty()
}

// Each group has its devices, testers and failed testers, and is fixed in build 2 if any failed.
fn fixed_rollout(counts: [(Int, Int, Int)]) -> Rollout {
  var rollout = rollout_of(counts)
  for id, (_, _, failed) in counts {
    if failed > 0 { rollout.fix(id, 2) }
  }

  rollout
}

// An ask, as its group's id, the names of its retests and its number of new testers.
type Line = (Int, List<Text>, Int)

fn wave_lines(rollout: Rollout, limit: Limit, target: Target) -> List<Line> {
  propose(rollout, limit, target).asks
    .map(ask => (Int(ask.group.id), ask.retests.map(it => it.name), ask.new_testers()))
}

test "every group's retests are chosen before any new tester, and count toward the limit" {
  rollout = fixed_rollout([(40, 2, 2), (100, 0, 0), (60, 3, 1)])
  expect wave_lines(rollout, 0, 10).is_empty()
  expect wave_lines(rollout, 2, 10) == [(2, ["2-0"], 0), (0, ["0-0"], 0)]
  expect wave_lines(rollout, 5, 10) == [(2, ["2-0"], 0), (0, ["0-0", "0-1"], 0), (1, [], 2)]
  expect wave_lines(rollout, 17, 10) == [(2, ["2-0"], 4), (0, ["0-0", "0-1"], 0), (1, [], 10)]
}

test "a small group's retests and new testers together are no more than it has" {
  expect wave_lines(fixed_rollout([(3, 3, 1), (2, 2, 2)]), 100, 10)
    == [(0, ["0-0"], 2), (1, ["1-0", "1-1"], 0)]
}

test "a group that has failed again gets no retests until it's fixed again" {
  var rollout = fixed_rollout([(40, 2, 2)])
  rollout.record("0-1", 0, Trial { sign_ins: 1, failures: 1 }, build: 2)
  expect rollout.awaiting_count() == 1 and wave_lines(rollout, 100, 10).is_empty()
  rollout.fix(0, 3)
  expect wave_lines(rollout, 100, 10) == [(0, ["0-1", "0-0"], 10)]
}

// A group's devices that await a retest, worst first. This doesn't ask `tester_list`, since the
// wave does. In these fleets, such a device has only tried build 1.
fn expected_retests(rollout: Rollout, group: Group) -> List<Text> {
  var names = List<Text>()
  var left = rollout.devices.keys().filter(name => group.awaits_retest_of(rollout.devices[name]))
  while not left.is_empty() {
    var worst = 0
    for at, name in left {
      (ours, theirs) = (rollout.devices[name].trials[1], rollout.devices[left[worst]].trials[1])
      if (ours.failures, ours.sign_ins) > (theirs.failures, theirs.sign_ins) { worst = at }
    }

    names.push(left.remove(worst))
  }

  names
}

// The wave as README.md words it, picked one device at a time.
fn expected_wave(rollout: Rollout, limit: Int, target: Int) -> List<Line> {
  open = rollout.groups.filter(it => it.failed == 0).sorted_by(it => -it.devices)
  queue = open.filter(it => it.testers == 0) + open.filter(it => it.testers > 0)
  var named = List.filled(rollout.groups.size, List<Text>())
  var added = List.filled(rollout.groups.size, 0), size = 0
  for group in open {
    for name in expected_retests(rollout, group) {
      if size == limit { break }
      named[group.id].push(name)
      size += 1
    }
  }

  for group in queue {
    while size < limit
        and group.testers + added[group.id] < target
        and group.testers + added[group.id] + named[group.id].size < group.devices {
      added[group.id] += 1
      size += 1
    }
  }

  listed = open.filter(it => not named[it.id].is_empty())
    + queue.filter(it => named[it.id].is_empty() and added[it.id] > 0)
  listed.map(it => (Int(it.id), named[it.id], added[it.id]))
}

// Groups often tie in size, run out of devices, or fail again after their fix.
fn drawn_rollout(seed: u32) -> Rollout {
  var rng = random.new(seed), rollout = Rollout()
  for number in 0..rng.below(7) {
    combination = Combination { system: "a", browser: "b", reader: "c", task: "{number}" }
    fixed_in: Build? = if rng.below(3) == 0 { none } else { 2 }
    id = rollout.add_group(combination, 3 + 3 * rng.below(3), fixed_in: fixed_in)
    for _ in 0..rng.below(9) {
      build = 1 + Int(rng.below(4) == 0)
      odds = if build < rollout.groups[id].first_build() { 2 } else { 8 }
      trial = Trial { sign_ins: 1 + rng.below(2), failures: Int(rng.below(odds) == 0) }
      rollout.record("{id}-{rng.below(rollout.groups[id].devices)}", id, trial, build: build)
    }
  }

  rollout
}

test "any wave matches one that's picked a device at a time" (seed: u32) {
  rollout = drawn_rollout(seed)
  for limit in 0..=30 {
    for target in [1, 2, 5, 10] {
      expect wave_lines(rollout, limit, target) == expected_wave(rollout, limit, target)
    }
  }
}

test "a forecast counts each retest as a tester" (seed: u32, limit: u8) {
  var rollout = drawn_rollout(seed)
  wave = propose(rollout, limit, 2)
  forecast = wave.if_all_pass(evidence.assess_all(rollout, :usual), :usual)

  pass = Trial { sign_ins: 1, failures: 0 }
  for ask in wave.asks {
    id = ask.group.id
    for retest in ask.retests { rollout.record(retest.name, id, pass, build: 2) }
    others = List
      .filled_by(ask.group.devices, at => "{id}-{at}")
      .filter(name => not (rollout.devices.get(name) is some(it) and ask.group.has_tester(it)))
    for name in others[..ask.new_testers()] { rollout.record(name, id, pass, build: 2) }
  }

  expect forecast.map(without_sign_ins)
    == evidence.assess_all(rollout, :usual).map(without_sign_ins)
}

type UpToTwelve = Int where 0 <= it <= 12

test "a forecast is what the page would show once the wave's devices had passed" (
  shapes: List<(UpToTwelve, UpToTwelve, Bool)>,
  limit: u8,
  target: Target,
  confidence: Confidence,
) {
  var rollout = rollout_of(
    shapes.map(
      ((testers, spare, has_failed)) => (
        testers + spare * spare + 1,
        Int(testers),
        min(testers, Int(has_failed)),
      )
    )
  )
  wave = propose(rollout, limit, target)
  forecast = wave.if_all_pass(evidence.assess_all(rollout, confidence), confidence)

  for ask in wave.asks {
    for number in 0..ask.devices {
      rollout.record("new {ask.group.id}-{number}", ask.group.id, Trial {
        sign_ins: 1,
        failures: 0,
      })
    }
  }

  expect forecast.map(without_sign_ins)
    == evidence.assess_all(rollout, confidence).map(without_sign_ins)
}

// A forecast can't foresee the sign-ins.
fn without_sign_ins(it: Assessed) -> (Group, evidence.Ceiling) {
  (Group { ..it.group, sign_ins: 0 }, it.ceiling)
}
