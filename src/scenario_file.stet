// Reads a forecast's scenarios from CSV.
import csv
import system
import unicode
import ./clinic { Model, People, Percent, Spread }
import ./cover { Cover, CoverPercent }
import ./stopping { Margin, MaxCases, MaxTrials, Scenario }

// What a reader sees of a name in the table of estimates, where nothing else tells two rows apart.
fn appearance(name: Str) -> Text {
  var visible = ""
  for char in unicode.format_table([[name]], []).chars {
    if not unicode.is_default_ignorable(char) { visible.push_char(char) }
  }

  unicode.words(unicode.nfc(visible)).join(" ")
}

type Name = Text where not it.is_blank() and not appearance(it).is_empty(), "can't be blank"

data Row {
  name: Name,
  population: People,
  first_cases: People,
  spread: Spread,
  admitted_percent: Percent,
  margin: Margin?,
  cover_percent: CoverPercent?,
  cover_margin: People?,
}
  where cover_percent is none or cover_margin is not none,
    "cover_margin: is empty, but cover_percent isn't",
    cover_margin is none or cover_percent is not none,
    "cover_percent: is empty, but cover_margin isn't",
    margin is not none or cover_percent is not none,
    "margin: is empty, but must be a number with at most 2 decimal places",
    1 <= first_cases <= population, "first_cases has to be from 1 to the population"

Row is csv.Csv

const columns = csv.column_names<Row>()

pub type Problem =
  | not_utf8
  | line_break(line: Int)
  | unknown_column(Text)
  | cell_without_column(line: Int)
  | no_scenarios
  | repeated_name(Text)

pub Problem is Shown {
  fn text(self) -> LogLine {
    match self {
      :not_utf8 => "the scenarios aren't UTF-8"
      :line_break(line) => "a cell holds a line break, or a quote isn't closed, on line {line}"
      :unknown_column(name) => {
        known = system.unquoted_line(columns.join(", "))
        "unknown column {name} (the columns are {known} and notes)"
      }
      :cell_without_column(line) => "a cell is filled in a column that has no name, on line {line}"
      :no_scenarios => "there are no scenarios"
      :repeated_name(name) => "two scenarios are named {name}"
    }
  }
}

// A file with several mistakes is refused for the one that's found first. Each step here goes
// through the whole file before the next begins, so their order decides which that is, and merging
// two would change it. The file's shape comes before its values, since a stray quote or a
// misspelled header would otherwise be reported as some cell's bad value. NOTES.md lists the order.
pub fn parse(
  bytes: [u8],
  seed: Int,
  max_trials: MaxTrials,
  max_cases: MaxCases?,
) -> List<Scenario> {
  text = bytes.utf8() else fail Problem.not_utf8
  check_lines(text)
  check_columns(text)
  rows = read_rows(text)
  check_names(rows)
  rows.map(row => row.scenario(seed, max_trials, max_cases))
}

// A row is one line. CSV lets a quoted cell run on, so that two ditto marks would swallow the rows
// between them. Here each line has to be CSV by itself.
fn check_lines(text: Str) {
  for at, line in text.lines() {
    _ = csv.rows(line, ',') catch e {
      if e.kind is :unclosed_quote { fail Problem.line_break(at + 1) }
      fail csv.ParseError { ..e, line: at + 1 }
    }

    // A CR that's left is inside quotes, and an editor may show it as the end of a line.
    if line.has('\r') { fail Problem.line_break(at + 1) }
  }
}

// This has to drop just what csv's `trim_cells` does. If it dropped more, as `trim` would, a column
// could pass as known here and then be ignored.
fn unpadded(cell: Str) -> Str { cell.trim_chars(ascii_set(" \t")) }

fn is_for_notes(column: Str) -> Bool { column.lower_ascii().starts_with("note") }

// csv.decode ignores any column that Row has no field for, so only notes and empty ones may get by.
fn check_columns(text: Str) {
  var reader = csv.reader(text, ',')
  if not reader.next() { return }

  var nameless = Set<Int>()
  for at, cell in reader.row {
    name = unpadded(cell)
    if name.is_empty() {
      nameless.add(at)
    } else if not columns.has(name) and not is_for_notes(name) {
      fail Problem.unknown_column(name)
    }
  }

  while reader.next() {
    for at, cell in reader.row {
      if nameless.has(at) and not unpadded(cell).is_empty() {
        fail Problem.cell_without_column(reader.line)
      }
    }
  }
}

// Refuses a column that's missing or repeated, then the first bad row, and then a file with none.
fn read_rows(text: Str) -> List<Row> {
  options = csv.RecordOptions { allow_missing: ["cover_percent", "cover_margin"], trim_cells: true }
  rows = csv.decode<Row>(text, ',', options)
  if rows.is_empty() { fail Problem.no_scenarios }
  rows
}

fn check_names(rows: [Row]) {
  var seen = Set<Text>()
  for row in rows {
    if not seen.add(appearance(row.name)) { fail Problem.repeated_name(row.name) }
  }
}

// Every scenario gets the same seed, so its estimate doesn't depend on its place in the file.
fn Row.scenario(self, seed: Int, max_trials: MaxTrials, max_cases: MaxCases?) -> Scenario {
  model = Model {
    population: @population,
    first_cases: @first_cases,
    spread: @spread,
    admitted_percent: @admitted_percent,
    seed,
  }

  Scenario { name: @name, model, margin: @margin, cover: @cover(), max_trials, max_cases }
}

fn Row.cover(self) -> Cover? {
  Cover { percent: try @cover_percent, margin: try @cover_margin }
}
