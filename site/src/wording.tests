import ./evidence
import ./helpers { rollout_of }

expect share(0, 0) == "0%"
expect share(1, 3) == "33%"
expect share(2, 3) == "67%"
expect share(1, 1000) == "<1%"
expect share(999, 1000) == ">99%"
expect share(7, 7) == "100%"

fn verdict_for(counts: [(Int, Int, Int)]) -> (Text, Text) {
  verdict(Tally.of(rollout_of(counts).groups.map(group => evidence.assess(group, :usual))))
}

test "the verdict's share is of the devices still to come, and not of the whole fleet" {
  expect verdict_for([(80, 60, 0), (20, 0, 0)])
    == ("The pilot is clean.", "Nothing is known about 50% of the devices still to come.")
}

test "a pilot is only called clean if it has testers and none of them failed" {
  expect verdict_for([(80, 0, 0)]).0 == "Nobody has tried the update."
  expect verdict_for([(80, 5, 1)])
    == ("The update has failed for 1 tester.", "Every combination has at least one tester.")
}
