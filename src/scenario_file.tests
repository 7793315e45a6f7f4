import ./helpers { range_only, village_scenario, with_cover }

const header = "name,population,first_cases,spread,admitted_percent,margin\n"

fn scenarios_in(text: Str) -> List<Scenario> {
  parse(text, seed: 1, max_trials: 1000, max_cases: none)
}

fn complaint(text: Str) -> Text {
  _ = scenarios_in(text) catch e { return "{e}" }
  "accepted"
}

test "each row is a scenario" {
  expect scenarios_in("{header}village,60,1,1.8,25,0.5\n\"a, b\", 60, 1, 1.80, 25, 2")
    == [village_scenario(0.5), Scenario { ..village_scenario(2), name: "a, b" }]
}

test "the ends of each range are accepted" {
  expect complaint("{header}a,1,1,0,0,0.01\nb,1000000,1000000,10,100,1000000") == "accepted"
}

table BadRow     | row: Str               | reason: Str {
  blank_name     | " ,60,1,1.8,25,1"      | "can't be blank"
  huge_town      | "a,1000001,1,1.8,25,1" | "from 0 to 1,000,000"
  no_cases       | "a,60,0,1.8,25,1"      | "from 1 to the population"
  too_many_cases | "a,60,61,1.8,25,1"     | "from 1 to the population"
  high_spread    | "a,60,1,10.01,25,1"    | "from 0 to 10"
  fine_spread    | "a,60,1,1.805,25,1"    | "spread"
  over_100       | "a,60,1,1.8,101,1"     | "from 0 to 100"
  no_margin      | "a,60,1,1.8,25,0"      | "from 0.01 to 1,000,000"
  short          | "a,60"                 | "cells"
}

test "a bad row is refused, with its line and the reason" {
  bad = each(BadRow.all)
  message = complaint("{header}{bad.row}")
  expect message.contains("line 2")
  expect message.contains(bad.reason)
}

test "a file needs every column, some scenarios, and a different name for each" {
  expect complaint("name\na").contains("population")
  expect complaint("") == "name: there's no column with this name, on line 1"
  expect complaint(header) == "there are no scenarios"
  expect complaint("{header}a,9,1,1,1,1\na,8,1,1,1,1") == "two scenarios are named a"
}

test "of several mistakes, the earliest kind is reported, even if it's on the last line" {
  // Each step adds a mistake of an earlier kind, and keeps the others.
  var top = "{header.trim()},", rows = "a,9,1,1,1,1,\na,8,1,1,1,1,"
  expect complaint("{top}\n{rows}") == "two scenarios are named a"

  rows += "\nb,9,10,1,1,1,"
  expect complaint("{top}\n{rows}") == "first_cases has to be from 1 to the population, on line 4"

  top = top.replace("spread", "notes")
  expect complaint("{top}\n{rows}")
    == "spread: there's no column with this name (no field matches 'notes' or ''), on line 1"

  rows += "\nc,9,1,1,1,1,filled"
  expect complaint("{top}\n{rows}") == "a cell is filled in a column that has no name, on line 5"

  top = top.replace("notes", "region")
  expect complaint("{top}\n{rows}").starts_with("unknown column region ")

  rows += "\n\""
  expect complaint("{top}\n{rows}")
    == "a cell holds a line break, or a quote isn't closed, on line 6"
  expect parse(concat(["{top}\n{rows}\n".bytes, [0xe9]]), 1, 1000, none) fails Problem.not_utf8
}

const cover_header = "{header.trim()},cover_percent,cover_margin\n"

test "a row may ask for cover, and then may leave its margin blank" {
  rows = ["0.5,,", "0.5, , ", "0.5,50,0", " ,99,1000000"]
  expect rows.flat_map(row => scenarios_in("{cover_header}village,60,1,1.8,25,{row}")) == [
    village_scenario(0.5),
    village_scenario(0.5),
    with_cover(village_scenario(0.5), 50, 0),
    range_only(99, 1_000_000),
  ]
}

table BadCover      | cells: Str     | column: Str {
  no_cover_margin   | "1,95,"        | "cover_margin"
  no_percent        | "1,,1"         | "cover_percent"
  only_percent      | ",95,"         | "cover_margin"
  only_cover_margin | ",,1"          | "cover_percent"
  nothing_wanted    | ",,"           | "margin"
  zero_margin       | "0,95,1"       | "margin"
  low_percent       | "1,49,1"       | "cover_percent"
  high_percent      | "1,100,1"      | "cover_percent"
  part_percent      | "1,97.5,1"     | "cover_percent"
  percent_sign      | "1,95%,1"      | "cover_percent"
  negative          | "1,95,-1"      | "cover_margin"
  too_wide          | "1,95,1000001" | "cover_margin"
  part_bed          | "1,95,0.5"     | "cover_margin"
}

test "a bad request for cover is refused, with its column and its line" {
  bad = each(BadCover.all)
  message = complaint("{cover_header}a,60,1,1.8,25,1,95,1\nb,60,1,1.8,25,{bad.cells}")
  expect message.starts_with("{bad.column}: ") and message.ends_with("on line 3")
}

test "a column for cover that's missing counts as blank, but the margin's has to be there" {
  (given, missing) = each(("cover_percent", "cover_margin"), ("cover_margin", "cover_percent"))
  start = "{header.trim()},{given}\nvillage,60,1,1.8,25,0.5,"
  expect scenarios_in(start) == [village_scenario(0.5)]
  expect complaint("{start}95") == "{missing}: is empty, but {given} isn't, on line 2"
  expect complaint("{cover_header.replace(",margin", "")}a,60,1,1.8,25,95,1")
    == "margin: there's no column with this name, on line 1"
}

test "without cover, a blank margin is refused as any other missing number is" {
  expect complaint("{header}a,60,1,1.8,25,")
    == "margin: is empty, but must be a number with at most 2 decimal places, on line 2"
}

test "two names that look the same are refused" {
  (first, second) = each(("north", "north\u{a0}"), ("caf\u{e9}", "cafe\u{301}"))
  expect complaint("{header}{first},9,1,1,1,1\n{second},8,1,1,1,1")
    .starts_with("two scenarios are named ")
}

// What a name may be made of, and how each piece looks in the table.
table Piece      | typed: Str | looks: Str {
  small          | "e"        | "e"
  capital        | "E"        | "E"
  accented       | "\u{e9}"   | "é"
  combined       | "e\u{301}" | "é"
  space          | " "        | " "
  no_break_space | "\u{a0}"   | " "
  zero_width     | "\u{200b}" | ""
  direction_mark | "\u{200e}" | ""
  soft_hyphen    | "\u{ad}"   | ""
  vertical_tab   | "\u{b}"    | "\u{fffd}"
  escape         | "\u{1b}"   | "\u{fffd}"
}

fn row_named(pieces: [Piece]) -> Text {
  "\"{pieces.map(piece => piece.typed).join("")}\",9,1,1,1,1\n"
}

fn words_seen(pieces: [Piece]) -> Text {
  pieces.map(piece => piece.looks).join("").words().list().join(" ")
}

test "two names are accepted just when a reader can tell them apart" (before: List<Piece>) {
  first = before + [Piece.small, each(Piece.all), each(Piece.small, Piece.space)]
  second = before + [Piece.small, each(Piece.all), each(Piece.small, Piece.space)]
  message = complaint("{header}{row_named(first)}{row_named(second)}")
  if words_seen(first) == words_seen(second) {
    expect message.starts_with("two scenarios are named ")
  } else {
    expect message == "accepted"
  }
}

test "a name that a reader can't see is blank" {
  name = [each(Piece.all), each(Piece.all)]
  if words_seen(name).is_empty() {
    expect complaint("{header}{row_named(name)}").contains("can't be blank")
  }
}

// What may be typed in a cell, and what that says. It says nothing if it runs on past its line.
table Cell      | typed: Str        | says: Str? {
  plain         | "a"               | "a"
  padded        | " a\t"            | "a"
  with_comma    | `"a, b"`          | "a, b"
  with_quotes   | `"""a"" 5"""`     | `"a" 5"`
  with_controls | "a\u{b}\u{2028}b" | "a\u{b}\u{2028}b"
  ditto         | `"`               | none
  unclosed      | `"a""`            | none
  with_lf       | "\"a\nb\""        | none
  with_crlf     | "\"a\r\n\""       | none
  with_cr       | "\"\ra\""         | none
}

table Ending | typed: Str   | lines: Int {
  lf         | "\n"         | 1
  crlf       | "\r\n"       | 1
  blank_line | "\n\r\n"     | 2
  blank_row  | "\n,,,,,,\n" | 2
}

data Line { cell: Cell, is_name: Bool, ending: Ending }

// Each line's population is its own number, so its figures can't pass for another line's.
test "each line is a scenario, or the first that isn't is named" (first: Line, rest: List<Line>) {
  var text = "{header.trim()},notes\n", number = 2
  var expected = List<(Text, Int)>(), broken_at: Int? = none
  for at, line in [first] + rest {
    name = if line.is_name { line.cell.typed.replace("a", "a{at}") } else { "a{at}" }
    note = if line.is_name { "" } else { line.cell.typed }
    text.add("{name},{number},1,1,1,1,{note}{line.ending.typed}")
    if line.cell.says is some(says) {
      expected.push((if line.is_name { says.replace("a", "a{at}") } else { name }, number))
    } else if broken_at is none {
      broken_at = number
    }

    number += line.ending.lines
  }

  if broken_at is some(line) {
    expect complaint(text) == "a cell holds a line break, or a quote isn't closed, on line {line}"
  } else {
    expect scenarios_in(text).map(row => (row.name, Int(row.model.population))) == expected
  }
}

// The word, with or without stray quotes.
fn each_quoting(word: Str) -> Text { each(word, `"`, "\"{word}", "{word}\"", "\"{word}\"") }

test "wherever quotes are typed, a file that's accepted has lost no row" {
  first = "{each_quoting("a")},11,1,1,1,1,{each_quoting("x")}"
  second = "{each_quoting("b")},22,1,1,1,1,{each_quoting("x")}"
  text = "{header.trim()},notes\n{first}{each("\n", "\r\n", "\r")}{second}\n"
  found = scenarios_in(text) catch _ { return }
  expect found.map(row => (row.name, Int(row.model.population))) == [("a", 11), ("b", 22)]
}

test "a line break is refused in the header, and in a number" {
  refusal = "a cell holds a line break, or a quote isn't closed"
  expect complaint("\n{header.trim()},\"notes\n2\"\na,9,1,1,1,1,") == "{refusal}, on line 2"
  expect complaint("{header}a,9,1,1,1,1\nb,\"9\n\",1,1,1,1") == "{refusal}, on line 3"
}

test "a line that isn't CSV is refused with its own number and reason" {
  (row, reason) = each(
    (`5" ward,9,1,1,1,1`, "an unquoted cell contains a quote"),
    (`"old" ward,9,1,1,1,1`, "there's text after a cell's closing quote"),
    ("b\rc,9,1,1,1,1", "a CR isn't followed by an LF"),
  )
  expect complaint("{header}a,9,1,1,1,1\n\n{row}\n").starts_with("{reason}, on line 4")
}

type Kind = notes | nameless | unknown

// What may head a column beside the six that every file has.
table Heading    | typed: Str          | kind: Kind {
  note           | "note"              | :notes
  numbered       | "Note 2"            | :notes
  padded         | "\t NOTES "         | :notes
  longer         | "nOtEbook"          | :notes
  empty          | ""                  | :nameless
  spaces         | " \t"               | :nameless
  capitals       | "Cover_Percent"     | :unknown
  form_feed      | "cover_margin\u{c}" | :unknown
  no_break_space | "\u{a0}"            | :unknown
  shorter        | "not"               | :unknown
  footnote       | "footnote"          | :unknown
  other          | " region "          | :unknown
}

table Content    | typed: Str | is_filled: Bool {
  empty          | ""         | false
  spaces         | " \t"      | false
  quoted         | `" "`      | false
  number         | "95"       | true
  form_feed      | "\u{c}"    | true
  no_break_space | "\u{a0}"   | true
}

data Column { heading: Heading, is_first: Bool, upper: Content, lower: Content }
type Columns = List<Column> where it.size <= 4

// Puts each column's cell before or after the others.
fn widened(line: Str, columns: [Column], cell: fn(Column) -> Str) -> Text {
  var wider = "{line}"
  for column in columns {
    wider = if column.is_first { "{cell(column)},{wider}" } else { "{wider},{cell(column)}" }
  }

  wider
}

test "another column is ignored just if it's for notes, or has nothing at all" (columns: Columns) {
  top = widened(header.trim(), columns, column => column.heading.typed)
  upper = widened("a,9,1,1,1,1", columns, column => column.upper.typed)
  lower = widened("b,8,1,1,1,1", columns, column => column.lower.typed)
  text = "{top}\n{upper}\n\n{lower}\n"

  in_order = columns.filter(column => column.is_first).reversed()
    + columns.filter(column => not column.is_first)
  nameless = columns.filter(column => column.heading.kind == :nameless)
  names = columns.map(column => column.heading).filter(heading => heading != :empty)
  if in_order.first_where(column => column.heading.kind == :unknown) is some(column) {
    start: LogLine = "unknown column {column.heading.typed.trim_chars(" ")} ("
    expect complaint(text).starts_with(start)
  } else if nameless.any(column => column.upper.is_filled) {
    expect complaint(text) == "a cell is filled in a column that has no name, on line 2"
  } else if nameless.any(column => column.lower.is_filled) {
    expect complaint(text) == "a cell is filled in a column that has no name, on line 4"
  } else if Set.of(names).size < names.size {
    expect complaint(text) == "two columns have the same name, on line 1"
  } else {
    expect scenarios_in(text) == scenarios_in("{header}a,9,1,1,1,1\nb,8,1,1,1,1")
  }
}

// A column that's known may also come twice, with a space to tell the two apart.
test "in a file that's accepted, changing any cell but a note changes the scenario" {
  others = Heading.all.filter(heading => heading.kind != :notes).map(heading => heading.typed)
  heading = each(others + ["cover_percent", " cover_percent", " cover_margin", " margin"])
  (more_names, more_cells) = each(
    ("", ""),
    (",cover_margin", ",1"),
    (",cover_percent,cover_margin", ",,"),
    (",cover_percent,cover_margin", ",50,1"),
  )
  text = if each(true, false) {
    "{heading},{header.trim()}{more_names}\n?,a,9,1,1,1,1{more_cells}"
  } else {
    "{header.trim()}{more_names},{heading}\na,9,1,1,1,1{more_cells},?"
  }

  found = scenarios_in(text.replace("?", "60")) catch _ { return }
  expect scenarios_in(text.replace("?", "70")) != found
}
