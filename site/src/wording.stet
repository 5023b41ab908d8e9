// Puts figures into words, without rounding a risk away.
import ./tally { Tally }

// A share to the nearest percent. It's only 0% for none, and only 100% for all.
pub fn share(part: Int, whole: Int) -> Text {
  if part == 0 { return "0%" }
  percent = (part * 200 + whole) / (whole * 2)
  if percent == 0 { return "<1%" }
  if percent == 100 and part < whole { ">99%" } else { "{percent}%" }
}

// The page's headline: how the pilot went, and then what it leaves open.
pub fn verdict(fleet: Tally) -> (Text, Text) {
  if fleet.testers == 0 {
    return ("Nobody has tried the update.", "Every device is unknown.")
  }

  outcome = if fleet.failed == 0 {
    "The pilot is clean."
  } else {
    "The update has failed for {fleet.failed.with_noun("tester")}."
  }

  if fleet.unknown_devices == 0 {
    return (outcome, "Every combination has at least one tester.")
  }

  missed = share(fleet.unknown_devices, fleet.still_to_come())
  (outcome, "Nothing is known about {missed} of the devices still to come.")
}
