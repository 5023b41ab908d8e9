import ./evidence
import ./testing/rollouts { group_of, rollout_of }

expect share(0, 0) == "0%"
expect share(1, 3) == "33%"
expect share(2, 3) == "67%"
expect share(1, 1000) == "<1%"
expect share(999, 1000) == ">99%"
expect share(7, 7) == "100%"

fn rate_for(devices: Int, testers: Int) -> Text {
  worst_rate(evidence.assess(group_of(devices, testers), :usual))
}

test "a failure rate is rounded up" {
  expect rate_for(500, 0) == "Unknown"
  expect rate_for(3, 2) == "≤ 34%"        // That's 1 in 3.
  expect rate_for(4000, 100) == "≤ 2.9%"  // That's 116 in 4,000.
  expect rate_for(4000, 3999) == "≤ 0.1%"
  expect rate_for(12, 12) == "≤ 0.0%"
}

fn verdict_for(counts: [(Int, Int, Int)], awaiting_count: Int = 0) -> (Text, Text) {
  verdict(Tally.of(evidence.assess_all(rollout_of(counts), :usual)), awaiting_count)
}

test "the verdict's share is of the devices still to come, and not of the whole fleet" {
  expect verdict_for([(80, 60, 0), (20, 0, 0)])
    == ("The pilot is clean.", "Nothing is known about 50% of the devices still to come.")
}

test "a pilot is only called clean if it has testers and none of them failed" {
  expect verdict_for([(80, 0, 0)]).0 == "Nobody has tried the update."
  expect verdict_for([(80, 5, 1)])
    == ("1 tester failed.", "Every combination has at least one tester.")
}

test "retests come before a clean pilot or an empty one, and failed testers before retests" {
  expect verdict_for([(80, 0, 0)], awaiting_count: 1)
    == ("1 device awaits a retest.", "Every device is unknown.")
  expect verdict_for([(80, 5, 0)], awaiting_count: 1911).0 == "1,911 devices await a retest."
  expect verdict_for([(80, 5, 1)], awaiting_count: 2).0 == "1 tester failed."
}

test "the verdict adds up the failed testers of every group" {
  expect verdict_for([(80, 5, 2), (9, 0, 0), (4000, 1200, 1001), (3, 3, 0)])
    == ("1,003 testers failed.", "Nothing is known about <1% of the devices still to come.")
}

test "the sentence under a group's testers says which are listed" {
  (testers, failed, sentence) = each(
    (1, 0, "This is its only tester."),
    (6, 2, "These are all of its testers."),
    (50, 50, "These are all of its testers."),
    (7, 0, "These are the 6 busiest."),
    (7, 1, "These are the tester that failed, and the 5 busiest of the others."),
    (7, 5, "These are the 5 testers that failed, and the busiest of the others."),
    (7, 6, "These are the 6 testers that failed."),
    (60, 50, "These are the 50 testers that failed."),
    (
      51,
      51,
      "These are the 50 testers with the most failures. 1 more failed, and the downloaded counts name it.",
    ),
  )
  rollout = rollout_of([(100, testers, failed)])
  expect listed_testers(rollout.groups[0], tester_list.choose(rollout, 0)) == sentence
}
