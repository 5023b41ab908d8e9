import ./intake { parse }
import ./samples { Sample }
import ./testing/files { counts_csv, fixed_counts, on_mac }
import ./testing/rollouts { rollout_of }

test "what's written is read back" {
  rollout = each(Sample.city.pilot(), rollout_of([(9, 4, 2), (3, 0, 0)]))
  expect parse(write(rollout)) == rollout
}

test "a download has each device's builds, with those that are set aside, and each fix" {
  rollout = parse(
    fixed_counts("1") + """
      {on_mac},,a,1,0,3,
      Win,Edge,Slot,Desk,,P,1,0,1,
      {on_mac},,A,2,1,1,
      """
  )
  expect write(rollout).lines()[1..] == [
    "{on_mac},40,,,,,2",
    "Win,Edge,Slot,Desk,100,,,,,",
    "{on_mac},,A,7,1,1,",
    "{on_mac},,A,1,0,3,",
    "{on_mac},,B,5,2,1,",
    "{on_mac},,C,5,0,1,",
    "Win,Edge,Slot,Desk,,P,1,0,1,",
  ]
  expect parse(write(rollout)) == rollout
}

test "a build with no fix survives a download, and so does a fix with no later build" {
  rollout = parse(each(fixed_counts("2", fixed_in: ""), fixed_counts("1", fixed_in: "1")))
  expect parse(write(rollout)) == rollout
}

test "a tester with more sign-ins than one row may hold survives a download" {
  rollout = parse(counts_csv(["a,b,c,d,9,,,", "a,b,c,d,,k,1,1", "a,b,c,d,,k,10000000,10000000"]))
  expect write(rollout).ends_with(",k,10000000,10000000\r\na,b,c,d,,k,1,1\r\n")
  expect parse(write(rollout)) == rollout
}

test "a spreadsheet is told that the counts are UTF-8, and that 10.10 is a name" {
  rollout = parse(counts_csv(["10.10,b,c,Écran,9,,,", "10.10,b,c,Écran,,356938035643809,1,0"]))
  counts = write(rollout)
  expect counts.starts_with("\u{feff}")
  expect csv.rows(counts, ',')[1..].map(row => row.join("|"))
    == ["'10.10|b|c|Écran|9|||", "'10.10|b|c|Écran||'356938035643809|1|0"]
  expect parse(counts) == rollout
}

test "a name can't run as a formula, and still reads back" {
  rollout = parse(counts_csv([`=1+1,"b, c",c,d,2,,,`, `=1+1,"b, c",c,d,,@x,1,0`]))
  expect write(rollout).contains("'=1+1")
  expect parse(write(rollout)) == rollout
}

test "any name survives a download, whatever a spreadsheet would make of it" (picks: List<u8>) {
  pieces: List<Str> = [
    "'",
    "=",
    "-",
    "@",
    "0",
    "7",
    ".",
    "E",
    "é",
    "true",
    " ",
    ",",
    ";",
    "\t",
    "\u{200b}",
    `""`,
  ]
  name = `"` + picks.map(pick => pieces[pick % pieces.size]).join("") + `1"`
  rollout = parse(counts_csv(["{name},b,c,{name},9,,,", "{name},b,c,{name},,{name},1,0"]))
  expect parse(write(rollout)) == rollout
}
