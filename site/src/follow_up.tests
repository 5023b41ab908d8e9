// A failing fleet whose downloaded counts have exactly this many bytes.
fn fleet_of_size(bytes: Int) -> Rollout {
  start = "\u{feff}system,browser,reader,task,devices,tester,sign_ins,failures,build,fixed_in\r\na,b,c,d,9,,,,,\r\na,b,c,d,,"
  end = ",1,1,2,\r\n"
  usage_file.parse(start + "x".repeat(bytes - start.size - end.size) + end)
}

test "a fix may take the downloaded counts to 5 MB, but not over" {
  rollout = fleet_of_size(4_999_999)
  expect usage_file.counts_file(with_fix(rollout, 0, 9), none).text.size == 5_000_000
  expect with_fix(rollout, 0, 10) fails Problem {
    message: "That would take the downloaded counts over 5 MB.",
  }
}
