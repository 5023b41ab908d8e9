import ./device { Trial }
import ./helpers { rollout_of }

// Each ask, as its group's id and its number of devices.
fn asked(counts: [(Int, Int, Int)], limit: Limit, target: Target) -> List<(Int, Int)> {
  propose(rollout_of(counts), limit, target).asks.map(ask => (Int(ask.group.id), ask.devices))
}

test "the largest untested groups come first, and the last gets the room that's left" {
  counts = [(50, 0, 0), (9000, 2, 0), (700, 0, 0), (300, 0, 0)]
  expect asked(counts, 25, 10) == [(2, 10), (3, 10), (0, 5)]
  expect asked(counts, 10, 10) == [(2, 10)]
}

test "a small group is asked for no more than it has" {
  expect asked([(3, 0, 0), (1, 0, 0), (4, 3, 0), (2, 2, 0)], 100, 10) == [(0, 3), (1, 1), (2, 1)]
}

test "spare room tops up groups that have few testers, unless one has failed" {
  counts = [(100, 4, 0), (900, 2, 1), (500, 12, 0), (20, 0, 0), (300, 9, 0)]
  expect asked(counts, 100, 10) == [(3, 10), (4, 1), (0, 6)]
}

test "groups of one size keep their order" {
  expect asked([(40, 0, 0), (40, 0, 0), (40, 0, 0)], 15, 10) == [(0, 10), (1, 5)]
}

test "a wave can be empty" {
  expect asked([], 100, 10).is_empty()
  expect asked([(40, 0, 0)], 0, 10).is_empty()
}

type Few = Int where 0 <= it <= 12

test "a forecast is what the page would show once the wave's devices had passed" (
  shapes: List<(Few, Few, Bool)>,
  limit: u8,
  target: Target,
  confidence: Confidence,
) {
  var rollout = rollout_of(
    shapes.map(
      ((testers, spare, has_failed)) => (
        testers + spare * spare + 1,
        Int(testers),
        min(testers, Int(has_failed)),
      )
    )
  )
  wave = propose(rollout, limit, target)
  forecast = wave.if_all_pass(evidence.assess_all(rollout, confidence), confidence)

  for ask in wave.asks {
    for number in 0..ask.devices {
      rollout.record("new {ask.group.id}-{number}", ask.group.id, Trial {
        sign_ins: 1,
        failures: 0,
      })
    }
  }

  expect forecast.map(figures) == evidence.assess_all(rollout, confidence).map(figures)
}

// All but the sign-ins, which can't be foreseen.
fn figures(it: Assessed) -> (Group, evidence.Ceiling) {
  (Group { ..it.group, sign_ins: 0 }, it.ceiling)
}
