// Which spellings are one name, in counts, results and downloads.
import random
import test_tabs { css }
import ./intake { parse }
import ./testing/files {
  counts_csv, counts_header, counts_refusal, downloaded, groups_in, mac_counts, on_mac, quoted,
  reopened, results_csv,
}
import ./testing/page { figures, mac_summary, open_counts }

test "a tester is one tester, however its rows are spelled and wherever they are" {
  text = counts_csv([
    "{on_mac},,LT-7,5,0",
    "{on_mac},40,,,",
    " mac ,SAFARI,usb,desk,, lt-7 ,2,1",
    "{on_mac},,LT-8,1,0",
  ])
  expect groups_in(text) == [(40, 2, 1, 8)]
  expect parse(text).groups[0].combination.label() == "Mac · Safari · USB · Desk"
}

test "a name is one tester in any case, with any spaces around it, however its accents are typed" {
  names = ["Zoé", "ZOÉ", "zoe\u{301}", "\u{a0}zoé\t", "\"zoé\"", "Zoe"]
  rows = names.map(name => "a,b,c,d,,{name},1,0")
  expect parse(counts_csv(["a,b,c,d,9,,,", rows.join("\n")])).devices.keys() == ["Zoé", "Zoe"]
}

test "a device is one tester, whatever space or invisible character its name was typed with" {
  rows = ["LT 7", "LT  7", "LT\u{a0}7", "LT 7\u{200b}"].map(it => "{on_mac},,{it},5,0")
  text = counts_csv(["{on_mac},40,,,", rows.join("\n")])
  expect groups_in(text) == [(40, 1, 0, 20)]
  expect parse(text).devices.keys() == ["LT 7"]
}

test "a second space in a system's name makes no second combination" {
  count = "Windows 11,Edge,USB,Desk,40,,,"
  expect groups_in(counts_csv([count, "Windows  11,Edge,USB,Desk,,PC-1,2,0"])) == [(40, 1, 0, 2)]
  expect counts_refusal(counts_csv([count, "Windows  11,Edge,USB,Desk,10,,,"]))
    == "Line 3: an earlier row already counts this combination's devices."
}

test "a heading is found with any spaces around it, as other names are" {
  spaced = counts_header.replace("devices", "\u{a0}Devices\u{a0}")
  expect counts_refusal("{spaced}\na,b,c,d,9,,,\n") == "accepted"
}

test "a name with nothing visible in it is blank" {
  expect counts_refusal(counts_csv(["{on_mac},40,,,", "{on_mac},,\u{200b},1,0"]))
    == "Line 3: tester is blank."
  expect groups_in(counts_csv(["a,b,c,d,9,\u{200b},,", "\u{ad}, ,,,,\u{200b},,"])) == [(9, 0, 0, 0)]
}

test "a name that's only a control character is blank" {
  expect counts_refusal(counts_csv(["{on_mac},40,,,", "{on_mac},,\u{1a},1,0"]))
    == "Line 3: tester is blank."
}

// These are two cells that spell one name.
fn expect_one_name(first: Str, second: Str) {
  counts = counts_csv(["a,b,c,d,2,,,", "a,b,c,d,,{first},1,0"])
  together = parse("{counts}a,b,c,d,,{second},1,0")
  expect together.groups.map(it => (it.testers, it.sign_ins)) == [(1, 2)]
  expect reopened(together) == together

  again = reopened(parse(counts))
  expect intake.add_results(again, results_csv(["a,b,c,d,{second},1,0"])).0 == together
  expect counts_refusal(counts_csv(["a,b,c,{first},2,,,", "a,b,c,{second},2,,,"]))
    == "Line 3: an earlier row already counts this combination's devices."
}

test "every control character but a line break is invisible, or is a space" {
  for code in 0..0xa0 {
    control = Char.of(u32(code)) else panic("that's no character")
    if control is '\n' | '\r' | ' '..='~' { continue }
    expect_one_name(if control.is_space() { "LT 7" } else { "LT7" }, "LT{control}7")
    expect counts_refusal(counts_csv(["a,b,c,{control},9,,,"])) == "Line 2: task is blank."
  }
}

test "a ' before a sign, or a control character, doesn't make a second name" {
  (plain, retyped) = each(
    ("'+%", "'+\u{200b}%"),
    ("A;''=1", "A;\u{200b}''=1"),
    (";''+", ";''+\u{a0}"),
    ("A;''sep=", "A;\u{200b}''sep="),
    ("LT-7", "LT-7\u{0}"),
    ("LT-7", "LT-7\u{1a}"),
    ("LT-7", "LT-7\u{7f}"),
  )
  expect_one_name(plain, retyped)
  expect_one_name(retyped, plain)
}

test "a name that starts with ' is the same name with a tab after that as with a space" {
  rows = ["' x", "'\tx", "'", "'\t"].map(name => "a,b,c,d,,{name},1,0")
  expect parse(counts_csv(["a,b,c,d,9,,,", rows.join("\n")])).devices.keys() == ["' x", "'"]
}

const spaces: List<Str> = [
  " ",
  "  ",
  "\t",
  "\u{a0}",
  " \u{2003}",
  "\u{202f}",
  "\u{3000}",
  "\u{b}",
  "\u{85}",
]

const invisibles: List<Str> = [
  "",
  "\u{200b}",
  "\u{ad}",
  "\u{200d}",
  "\u{200e}",
  "\u{2060}",
  "\u{feff}",
  "\u{fe0f}",
  "\u{3164}",
  "\u{e0041}",
  "\u{0}",
  "\u{1a}",
  "\u{1f}",
  "\u{7f}",
  "\u{9f}",
]

// A cell in which `text` has other spaces, and invisible characters anywhere.
fn retype(text: Str, edit rng: random.Rng) -> Text {
  var typed = ""
  for character in "{" ".repeat(rng.below(2))}{text}{" ".repeat(rng.below(2))}".chars {
    if rng.below(3) == 0 { typed.add(invisibles[rng.below(invisibles.size)]) }
    if character == ' ' {
      typed.add(spaces[rng.below(spaces.size)] + " ".repeat(rng.below(2)))
    } else {
      typed.push_char(character)
    }
  }

  quoted(typed + invisibles[rng.below(invisibles.size)])
}

// No two of these are the same name. Each inner list has the ways to write one of them, with and
// without the ' that a spreadsheet needs.
const distinct_names: List<List<Str>> = [
  ["LT 7"],
  ["LT7"],
  ["LT-7"],
  ["L T 7"],
  ["LT_7"],
  ["ＬＴ 7"],
  ["Zoé", "zoe\u{301}"],
  ["Zoe"],
  ["t Zand"],
  ["'t Zand"],
  ["'"],
  ["7", "'7", "''7"],
  ["007", "'007"],
  ["true", "'true"],
  ["= x", "'= x"],
  ["a,=1", "a,'=1"],
  ["a =1"],
  ["a '=1"],
  ["+%", "'+%", "''+%"],
  ["A;=1", "A;'=1", "A;''=1"],
  ["A;1"],
  ["A;'1"],
  ["A=1"],
  ["A'=1"],
  ["O'Brien"],
  ["OBrien"],
]

test "however names are spaced, a file has one group and one tester for each, and no fewer" (
  seed: u32,
) {
  var rng = random.new(seed)
  headings = counts_header.split(',').list().map(heading => retype(heading, edit rng))
  var text = "{headings.join(",")}\n"
  for spellings in distinct_names {
    combination = [spellings[0]; 4].map(name => retype(name, edit rng)).join(",")
    text.add("{combination},9,,,\n")
  }

  // The second round of reports is added to the counts that were downloaded after the first.
  for round in 1..=2 {
    for spellings in distinct_names {
      for _ in 0..3 {
        names = List.filled_by(5, _ => retype(spellings[rng.below(spellings.size)], edit rng))
        text.add("{names[..4].join(",")},,{names[4]},1,0\n")
      }
    }

    expect groups_in(text) == distinct_names.map(_ => (9, 1, 0, 3 * round))
    expect reopened(parse(text)) == parse(text)
    text = downloaded(parse(text))
  }
}

// These are what decide whether csv takes a ' off.
const name_parts: List<Str> = ["'", "+", "=", ";", `"`, "%", "7", " ", "x"]

test "no invisible character or outer space splits any short name, wherever it's put" {
  var short: List<Text> = [""]
  for _ in 0..4 {
    short = short.flat_map(start => name_parts.map(part => start + part))
    for name in short {
      if name.is_blank() { continue }
      spellings = List.filled_by(name.size + 1, at => "{name[..at]}\u{200b}{name[at..]}")
        + ["{name}\u{a0}", "\u{a0}{name}", "{name} ", " {name}", name]
      rows = spellings.map(it => "a,b,c,d,,{quoted(it)},1,0").join("\n")
      expect (name, groups_in(counts_csv(["a,b,c,d,99,,,", rows])))
        == (name, [(99, 1, 0, spellings.size)])
    }
  }
}

test "any name is one name however it's retyped, in counts, results and downloads" (seed: u32) {
  var rng = random.new(seed)
  parts = name_parts + ["'", "'", "-", "@", ",", ".", "＋", "true", "sep=", "é"]
  for _ in 0..10 {
    name = List.filled_by(1 + rng.below(8), _ => parts[rng.below(parts.size)]).join("")
    if name.is_blank() { continue }
    expect_one_name(quoted(name), retype(name, edit rng))
    expect_one_name(retype(name, edit rng), retype(name, edit rng))
  }
}

// A combination of 40 devices, in which each of these names reports five clean sign-ins.
fn reported_by(names: [Str]) -> Text {
  counts_csv(["{on_mac},40,,,"] + names.map(name => "{on_mac},,{name},5,0"))
}

test "one device that's typed four ways doesn't lower a ceiling, and three devices do"
    with test_tabs {
  one = open_counts(reported_by(["LT 7", "LT  7", "LT\u{a0}7", "LT 7\u{200b}"]))
  expect one.texts(css(".tile strong")) == ["≤ 95%"]
  expect figures(one)[..2] == ["20", "1"]

  three = open_counts(reported_by(["LT 7", "LT7", "LT-7"]))
  expect three.texts(css(".tile strong")) == ["≤ 60%"]
  expect figures(three)[..2] == ["15", "3"]
}

test "one device that's spelled in two ways leaves the other of its group untested" with test_tabs {
  (first, second) = each(("'+%", "'+\u{200b}%"), ("LT-7", "LT-7\u{0}"))
  tab = open_counts(mac_counts(["{first},1,0,", "{second},1,0,"]).replace(",40,", ",2,"))
  expect mac_summary(tab) == "2 devices, 1 tester. Failure rate: ≤ 50%" and figures(tab)[0] == "2"
}
