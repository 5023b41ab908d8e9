import ./follow_up { Added }
import ./testing/files {
  builds_and_fixes, counts_csv, counts_header, counts_refusal, fixed_counts, groups_in, reopened,
  results_csv, results_header, results_refusal,
}

test "a row that can't be right is refused, with its line" {
  (row, reason) = each(
    ("a,b,c,d,5,,,", "an earlier row already counts this combination's devices."),
    ("a,b,c,e,,one,1,0", "an earlier row has this tester in another combination."),
    ("a,b,c,d,,two,1,0", "this combination has more testers than devices."),
    ("a,b,c,f,,two,1,0", "no row counts any devices for a · b · c · f."),
    ("a,b,c,e,,two,1,2", "there are more failures than sign-ins."),
    ("a,b,c,e,,two,1,", "failures has to be a whole number from 0 to 10,000,000."),
    ("a,b,c,f,-1,,,", "devices has to be a whole number from 0 to 10,000,000."),
    ("a,b,c,f,10000001,,,", "devices has to be a whole number from 0 to 10,000,000."),
    ("a,b,c,f,5,,,3", "fill in either devices, or else tester, sign_ins and failures."),
    ("a,b,c,f,,,,", "fill in either devices, or else tester, sign_ins and failures."),
    ("a,b,c,e,,,1,0", "tester is blank."),
    ("a, ,c,f,5,,,", "browser is blank."),
  )
  expect counts_refusal(counts_csv(["a,b,c,d,1,,,", "a,b,c,e,9,,,", "a,b,c,d,,one,1,0", row]))
    == "Line 5: {reason}"
}

test "a busy device is still one tester when it reports again" {
  expect groups_in(counts_csv(["a,b,c,d,9,,,", "a,b,c,d,,k,6000,0", "a,b,c,d,,k,1,0"]))
    == [(9, 1, 0, 6001)]
}

// With only two groups and four devices, rows often name the same one.
type Device = ash | birch | cedar | elm
type Devices = Int where 1 <= it <= 3
type SignIns = Int where 0 <= it <= 10_000_000

data Line { device: Device, is_shouted: Bool, strays: u8, sign_ins: SignIns, failures: SignIns }

// Now and then a row has a device in the other group.
fn Line.group(self) -> Int { (Int(@device == :elm) + Int(@strays == 7)) % 2 }

fn Line.text(self) -> Text {
  name = if @is_shouted { " {@device.name.upper_ascii()} " } else { "{@device.name}" }
  "a,b,c,{@group()},,{name},{@sign_ins},{min(@failures, @sign_ins)}"
}

// The figures, or none if the file has to be refused, worked out from the README alone.
fn expected_figures(sizes: [Int], lines: [Line]) -> List<(Int, Int, Int, Int)>? {
  trials = lines.filter(line => line.sign_ins > 0)
  if trials.any(a => trials.any(b => a.device == b.device and a.group() != b.group())) {
    return none
  }

  var groups = List<(Int, Int, Int, Int)>()
  for id, devices in sizes {
    own = trials.filter(line => line.group() == id)
    testers = Device.all.count(device => own.any(line => line.device == device))
    failed =
      Device.all.count(device => own.any(line => line.device == device and line.failures > 0))
    if testers > devices { return none }
    groups.push((devices, testers, failed, own.sum(line => line.sign_ins)))
  }

  groups
}

test "any file's figures match a plain count of its rows, and survive a download" (
  first: Devices,
  second: Devices,
  lines: List<Line>,
) {
  reports = lines.map(line => line.text()).join("\n")
  text = counts_csv(["a,b,c,0,{first},,,", reports, "a,b,c,1,{second},,,"])
  if expected_figures([first, second], lines) is some(expected) {
    expect groups_in(text) == expected
    expect reopened(parse(text)) == parse(text)
  } else {
    expect counts_refusal(text).starts_with("Line ")
  }
}

test "the counts' own fix sets aside the rows of earlier builds" {
  expect groups_in(fixed_counts("1"))[0] == (40, 0, 0, 0)
  expect groups_in(fixed_counts(each("2", " 02 ", "10000000")))[0] == (40, 1, 1, 5)
  expect groups_in(fixed_counts("1", fixed_in: "1"))[0] == (40, 3, 1, 15)
}

const counts = """
  {counts_header}{builds_and_fixes}
  Mac OS,Safari,USB,Desk,2,,,,,2
  Win,Edge,Slot,Desk,100,,,,,
  Mac OS,Safari,USB,Desk,,LT 7,5,1,1,
  Mac OS,Safari,USB,Desk,,'007,5,0,2,
  """

test "results' names are matched with the fleet's, and keep the fleet's spelling" {
  (after, added) = follow_up.with_results(parse(counts), """
    Build;Tester;Failures;Sign_ins;Task;Reader;Browser;System;fixed_in
    2; lt\u{a0} 7\u{200b};0;1;DESK;usb;safari;mac  os;9
    3;007;1;1;Desk;USB;Safari;Mac OS;soon
    """)
  expect after.devices.keys() == ["LT 7", "007"]
  expect after.groups[0].combination.system == "Mac OS" and after.groups[0].fixed_in == 2
  expect added == Added { testers: 1, newly_failed: 1, rows_set_aside: 0 }
}

test "a row of results that can't be right is refused, with its line" {
  (row, reason) = each(
    ("Win,Edge,Slot,Desk,,,,,7", "results can't have a count of devices."),
    ("Win,Edge,Slot,Desk,Q,1,0,,0", "results can't have a count of devices."),
    ("Win,Edge,USB,Desk,Q,1,0,,", "the fleet has no Win · Edge · USB · Desk."),
    ("Win,Edge,Slot,Desk,lt 7,1,0,2,", "this tester belongs to another combination."),
    ("Mac OS,Safari,USB,Desk,P,1,0,2,", "this tester belongs to another combination."),
    (
      "Mac OS,Safari,USB,Desk,Q,1,0,1,",
      "this combination would have more named devices than it contains.",
    ),
    (
      "Mac OS,Safari,USB,Desk,LT 7,1,0,,",
      "give the build, as this combination was fixed in build 2.",
    ),
    (
      "Win,Edge,Slot,Desk,Q,1,0,,",
      "give the build, as other sign-ins ran on build 2, and these could be from before or after them.",
    ),
    ("Win,Edge,Slot,Desk,Q,1,2,,", "there are more failures than sign-ins."),
    ("Win,Edge,Slot,Desk,,,,,", "tester is blank."),
    (
      "Win,Edge,Slot,Desk,\"Q\nR\",1,0,,",
      "a cell runs over more than one line. Look for a stray quote.",
    ),
  )
  results = results_csv(["Win,Edge,Slot,Desk,P,1,0,1,", row], more: ",build,devices")
  expect results_refusal(parse(counts), results) == "Line 3: {reason}"
}

test "results with no sign-ins, or that lack a column, are refused" {
  rollout = parse(counts)
  expect results_refusal(rollout, "") == "The file is empty."
  expect results_refusal(rollout, results_header) == "No row has any sign-ins."
  expect results_refusal(rollout, results_csv(["Win,Edge,Slot,Desk,P,0,0,"], more: ",build"))
    == "No row has any sign-ins."
  expect results_refusal(rollout, results_header.replace(",failures", ""))
    == "Line 1: the header lacks failures."
}
