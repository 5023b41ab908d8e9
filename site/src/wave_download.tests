import ./intake { parse }
import ./testing/files { counts_csv }

test "a spreadsheet is told that the list is UTF-8, and that 10.10 is a name" {
  rollout = parse(counts_csv(["10.10,b,c,Écran,9,,,", "10.10,b,c,Écran,,356938035643809,1,0"]))
  list = wave_file(wave.propose(rollout, 3, 10)).text
  expect list.starts_with("\u{feff}")
  expect csv.rows(list, ',')[1..].map(row => row.join("|")) == ["'10.10|b|c|Écran|9|1|3||"]
}

test "a retest's name is safe from a spreadsheet too" {
  testers: List<Text> = ["356938035643809", "10.10", "=1+1", `"Lee, J"`]
  reports = testers.map(name => "a,b,c,d,,{name},1,1").join("\n")
  var rollout = parse(counts_csv(["a,b,c,d,4,,,", reports]))
  rollout.fix(0, 2)
  expect csv.rows(wave_file(wave.propose(rollout, 100, 10)).text, ',')[1..].map(row => row[8])
    == ["'356938035643809", "'10.10", "'=1+1", "Lee, J"]
}
