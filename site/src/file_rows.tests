import ./intake { parse }
import ./testing/files {
  counts_csv, counts_header, counts_refusal, fixed_counts, groups_in, on_mac, on_win,
}

test "a spreadsheet's own way of saving is read" {
  text = "\u{feff}Task;System;Browser;Reader;Notes;Devices;Tester;Sign_ins;Failures\r\nd;a;b;c;hi;9;;;\r\n"
  expect groups_in(text) == [(9, 0, 0, 0)]
  expect parse(text).groups[0].combination.label() == "a · b · c · d"
}

test "a byte-order mark makes no difference, however the file is laid out" {
  (separator, ending, quote) = (each(",", ";", "\t"), each("\n", "\r\n", "\r"), each("", "\""))
  rows = [counts_header, "a,b,c,d,9,,,", "a,b,c,d,,k,2,1"].map(
    row => quote + row.replace(",", "{quote}{separator}{quote}") + quote
  )
  for start in ["", "\u{feff}", "\u{feff}{ending}"] {
    expect groups_in(start + rows.join(ending)) == [(9, 1, 1, 2)]
  }
}

test "a file that isn't usage counts is refused" {
  expect counts_refusal(" \n") == "The file is empty."
  expect counts_refusal("\u{feff}\r\n") == "The file is empty."
  expect counts_refusal(counts_header) == "No row has a count of devices."
  expect counts_refusal("{counts_header.replace(",sign_ins,failures", "")}\n")
    == "Line 1: the header lacks sign_ins, failures."
  expect counts_refusal(counts_csv(["a,b,c"])).starts_with("Line 2: this isn't valid CSV")
}

test "a header that lacks a column is refused with its own line" {
  expect counts_refusal("\n\n{counts_header.replace(",failures", "")}\n")
    == "Line 3: the header lacks failures."
}

test "there can be 1,000 combinations, and no more" {
  var text = counts_csv([])
  for number in 0..1000 { text.add("a,b,c,{number},1,,,\n") }
  expect counts_refusal(text) == "accepted"
  expect counts_refusal("{text}a,b,c,d,1,,,\n") == "There are more than 1,000 combinations."
}

test "a device with no sign-ins isn't a tester, and a combination with no devices isn't a group" {
  expect groups_in(counts_csv(["a,b,c,d,9,,,", "a,b,c,d,,idle,0,0", "a,b,c,e,0,,,", ",,,,,,,"]))
    == [(9, 0, 0, 0)]
}

test "a build is a whole number from 1 to 10,000,000, and is ignored on the other kind of row" {
  typed = each("0", "-1", "2.1", "v2", "10000001", "99999999999999999999")
  reason = "has to be a whole number from 1 to 10,000,000."
  expect counts_refusal(fixed_counts(typed)) == "Line 5: build {reason}"
  expect counts_refusal(fixed_counts("1", fixed_in: typed)) == "Line 2: fixed_in {reason}"
  expect parse("{counts_header},build,fixed_in\na,b,c,d,9,,,,{typed},\na,b,c,d,,k,1,1,,{typed}")
    == parse(counts_csv(["a,b,c,d,9,,,", "a,b,c,d,,k,1,1"]))
}

test "no rows make it panic" (rows: List<[u8; 8]>) {
  cells: List<Str> = ["", "", "", "0", "1", "2", "a", "A", "\"", "99999999999999999999"]
  var text = counts_csv(["a,a,a,a,2,,,"])
  for row in rows {
    text.add("a,a,a,{row[3..].map(pick => cells[pick % 10]).join(",")}\n")
  }

  expect not counts_refusal(text).is_empty()
}

const runs_over = "a cell runs over more than one line. Look for a stray quote."

fn file_with_notes(second: Str, third: Str) -> Text {
  """
    {counts_header},notes
    {on_mac},40,,,,
    {on_mac},,LT-1,5,0,new reader
    {on_mac},,LT-2,5,0,{second}
    {on_mac},,LT-3,5,2,{third}
    """
}

test "ditto marks can't swallow a row with a failure" {
  expect counts_refusal(file_with_notes(`"`, `"`)) == "Line 4: {runs_over}"
  note = `"said ""same"", twice"`
  expect groups_in(file_with_notes(note, note)) == [(40, 3, 1, 15)]
}

table Note | cell: Str {
  empty    | ""
  plain    | "new reader"
  quoted   | `"said ""same"", twice"`
  ditto    | `"`
  opening  | `"see below`
  closing  | `as above"`
}

table Ending | text: Str {
  lf         | "\n"
  crlf       | "\r\n"
  cr         | "\r"
}

data NotedLine { before: Note, has_failed: Bool, after: Note }

test "if a file opens, each of its lines is counted, wherever its notes have quotes" (
  heading: Note,
  lines: [NotedLine; 3],
  ending: Ending,
) {
  var rows: List<Text> = ["before,{counts_header},{heading.cell}"]
  for number, line in lines {
    rows.push("{line.before.cell},a,b,c,d,,{number},1,{Int(line.has_failed)},{line.after.cell}")
  }

  text = (rows + [",a,b,c,d,9,,,,"]).join(ending.text)
  notes = lines.flat_map(line => [line.before, line.after]) + [heading]
  if notes.all(note => note is :empty | :plain | :quoted) or counts_refusal(text) == "accepted" {
    expect groups_in(text) == [(9, 3, lines.count(line => line.has_failed), 3)]
  }
}

test "a line break in any cell is refused, with the line on which its row starts" {
  (row, column) = (each(0..4), each(0..9))
  (ending, inside) = (each(Ending.all).text, each(Ending.all).text)
  var cells = ["{counts_header},notes", "a,b,c,d,9,,,,", ",,,,,,,,", "a,b,c,d,,k,1,0,"].map(
    line => line.split(',').list().map(it => Text(it))
  )
  cells[row][column] = "\"{cells[row][column]}{inside}\""

  // A blank line comes before each row.
  text = cells.map(it => "{ending}{it.join(",")}{ending}").join("")
  expect counts_refusal(text) == "Line {2 * row + 2}: {runs_over}"
}

test "a stray quote is blamed on its own line, whatever it does to the rows that it runs into" {
  rest = each(`Mac,Safari,USB,",,LT-3,5,2,`, `Mac,Safari,USB,Desk,,LT-3,5,2,"late, twice"`)
  text = "{counts_header},notes\n{on_mac},40,,,,\n{on_mac},,LT-2,5,0,\"\n{rest}\n"
  expect counts_refusal(text) == "Line 3: {runs_over}"
}

test "any refusal gives the line that's at fault, however many blank lines come before it" {
  (above, between) = (each(0, 1, 2, 30), each(0, 3))
  (ending, separator) = (each(Ending.all).text, each(",", ";"))

  // Each file has just one fault, which is on its last line.
  rows: List<Str> = each(
    [counts_header.replace(",tester,sign_ins,failures", "")],
    [counts_header + ",System"],
    [counts_header + `,no"tes`],
    [counts_header, "a,b,c"],
    [counts_header, `a,b,c,"d,9,,,`],
    [counts_header, "a,b,c,,9,,,"],
    [counts_header, "a,b,c,d,x,,,"],
    [counts_header, "a,b,c,d,9,k,1,0"],
    [counts_header, "a,b,c,d,9,,,", "a,b,c,d,9,,,"],
    [counts_header, "a,b,c,d,9,,,", "a,b,c,e,,k,1,0"],
    [counts_header, "a,b,c,d,9,,,", "a,b,c,d,,k,1,2"],
    [counts_header, "a,b,c,d,1,,,", "a,b,c,d,,k,1,0", "a,b,c,d,,j,1,0"],
  )
  text = ending.repeat(above) + rows.join(ending.repeat(between + 1)).replace(",", separator)
  expect counts_refusal(text).cut(':').0 == "Line {text.split_text(ending).list().size}"
}

test "of several faults, a line break is refused first, then a bad row, a count and a tester" {
  rows: List<Text> = [
    "{on_mac},40,,,",
    "{on_win},,P,1,0",
    "{on_mac},40,,,",
    "{on_mac},,A,1,2",
    "{on_mac},,\"B\nC\",1,0",
  ]
  expect counts_refusal(counts_csv(rows)) == "Line 6: {runs_over}"
  expect counts_refusal(counts_csv(rows[..4])) == "Line 5: there are more failures than sign-ins."
  expect counts_refusal(counts_csv(rows[..3]))
    == "Line 4: an earlier row already counts this combination's devices."
  expect counts_refusal(counts_csv(rows[..2]))
    == "Line 3: no row counts any devices for Win · Edge · Slot · Desk."
}
