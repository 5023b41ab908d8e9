// names.tests has these spellings in whole files, with other spacing and invisible characters.

test for_matching {
  "'7"      => "7"
  "' '7"    => "7"
  "'LT-7"   => "LT-7"
  "'TRUE"   => "TRUE"
  "''=x"    => "=x"
  "'+%"     => "+%"
  "'＋x"    => "＋x"
  "A;''=1"  => "A;=1"
  `A;"'=1`  => `A;"=1`
  "'t Zand" => "'t Zand"
  "O'Brien" => "O'Brien"
  "A;'1"    => "A;'1"
  "A '=1"   => "A '=1"
  "' +%"    => "' +%"
  "7'"      => "7'"
}

fn starts_formula(text: Str) -> Bool {
  ["=", "+", "-", "@", "sep="].any(start => text.starts_with(start))
}

// The rule as apostrophes.stet words it, without asking csv.
fn expected_name(name: Str) -> Text {
  rest = name[name.bytes.skip(0, ascii_set("' "))..]
  is_spaced_sign = name.has(' ') and rest is "+%" | "-%"
  drops_start = rest.bytes.any(c => c.is_digit())
    or rest == "true"
    or (starts_formula(rest) and not is_spaced_sign)
  text = if drops_start { rest } else { name }
  var kept = ""
  for at in 0..text.size {
    follows_separator = kept.ends_with(",") or kept.ends_with(";")
    is_before_formula = starts_formula(text[text.bytes.skip(at, ascii_set("'"))..])
    if not (text[at] == '\'' and follows_separator and is_before_formula) {
      kept.add(text[at..at + 1])
    }
  }

  kept
}

test "any short name loses just the apostrophes that the rule says" {
  parts: List<Str> = ["'", " ", ";", ",", "=", "+", "-", "@", "sep=", "true", "7", "%", "x"]
  var names: List<Text> = [""]
  for _ in 0..4 {
    names = names.flat_map(start => parts.map(part => start + part))

    // A name's outer spaces are gone by now.
    for name in names.filter(it => it == it.trim()) {
      expect (name, for_matching(name)) == (name, expected_name(name))
    }
  }
}
