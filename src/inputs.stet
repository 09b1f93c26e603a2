// Reads a job, the rates and the distance table from text.
//
// An unknown JSON field is refused, since a misspelled "floors" would otherwise go uncharged.
import csv
import json
import ./distances { DistanceTable, Way }
import ./jobs { Job }
import ./rates { Rates }
import ./units { Count, Kilometres, Name }

const padding = ascii_set(" \t")

pub fn read_job(text: Str) -> Job {
  var job = json.decode_strict<Job>(text)

  // The distance table's cells are trimmed, so a place that kept its padding could have no row.
  for edit entry in job.stops { entry.place = entry.place.trim_chars(padding) }
  job
}

pub fn read_rates(text: Str) -> Rates { json.decode_strict<Rates>(text) }

// A way as the table gives it. Dispatchers leave `ferries` blank where there's none.
data Row { from: Name, to: Name, km: Kilometres, ferries: Count? }

Row is csv.Csv

// Reads CSV with the columns from, to, km and ferries, in any capitals. A Dutch spreadsheet saves
// that with semicolons and decimal commas, which the header gives away.
pub fn read_distances(text: Str) -> DistanceTable {
  var survey = survey_to_header(text)
  mended = mended_headings(survey)
  while survey.next_row() {}

  // Under a header that needs mending, a row that doesn't parse is reported ahead of other faults.
  // Otherwise `csv.decode` reports the first fault in the file.
  if not mended.is_empty() and survey.parse_error is some(problem) { fail problem }

  var ways = List<Way>()
  for row in take decode_rows(tidied(text, survey, mended), survey.separator) {
    ways.push(Way { from: row.from, to: row.to, km: row.km, ferries: row.ferries else 0 })
  }

  DistanceTable(ways)
}

// One pass over a table, which finds its header and its blank rows.
type Survey {
  reader: csv.Reader,
  separator: csv.Separator,
  headings: List<Text> = [],  // the first row that isn't blank
  header_line: Size = 0,
  blank_lines: Set<Int> = Set(),
  parse_error: csv.ParseError? = none,  // ends the pass early
}

// Reads as far as the header.
fn Survey.new(text: Str, separator: csv.Separator) -> Survey {
  var survey = Survey { reader: csv.reader(text, separator), separator }
  if survey.next_row() {
    survey.headings = survey.reader.row
    survey.header_line = survey.reader.line
  }

  survey
}

// Goes on to the next row that isn't blank, and returns false if there's none.
fn Survey.next_row(edit self) -> Bool {
  loop {
    has_row = @reader.next() catch e {
      @parse_error = e
      return false
    }

    if not has_row or not is_blank(@reader.row) { return has_row }
    @blank_lines.add(@reader.line)
  }
}

fn is_blank(cells: [Text]) -> Bool { cells.all(cell => cell.trim_chars(padding).is_empty()) }

// Tries both separators, since either kind of file may have the other's in the heading of some
// other column. If both give the four headings, the one that gives them in small letters wins.
fn survey_to_header(text: Str) -> Survey {
  commas = Survey(text, ',')
  semicolons = Survey(text, ';')
  if names_each_column(commas.headings) { return commas }
  if names_each_column(semicolons.headings) { return semicolons }
  if names_each_column(commas.headings.map(heading => heading.lower_ascii())) { return commas }
  if semicolons.headings.size > 1 { semicolons } else { commas }
}

// This trims line breaks and form feeds too, and not just the `padding` that `csv.decode` trims. A
// heading with one around it names no column, but it still gives the separator away, so that the
// table is refused for the column that's really at fault.
fn names_each_column(headings: [Text]) -> Bool {
  csv.column_names<Row>().all(name => headings.any(heading => heading.trim() == name))
}

// `csv.decode` needs the four headings in small letters, and no other heading twice. Returns the
// new name of each column that isn't like that already.
fn mended_headings(survey: Survey) -> Map<Int, Text> {
  var mended = Map<Int, Text>(), seen = Set<Text>()
  needed = csv.column_names<Row>()
  for column, heading in survey.headings {
    var name = heading.lower_ascii()
    trimmed = copy name.trim_chars(padding)
    if needed.has(trimmed) {
      if seen.has(trimmed) {
        fail csv.ParseError { line: survey.header_line, kind: :duplicate_column }
      }

      seen.add(trimmed)
    } else if not heading.is_empty() {
      // This keeps its spelling, since the message for a missing column lists the others.
      name = heading
      while seen.has(name) { name.add(" (column {column + 1})") }
      seen.add(name)
    }

    if name != heading { mended[column] = name }
  }

  mended
}

// Returns the text with the mended headings, and with an empty line for each blank row.
// `csv.decode` skips an empty line, but still counts it in its messages.
fn tidied(text: Str, survey: Survey, mended: Map<Int, Text>) -> Text {
  if mended.is_empty() and survey.blank_lines.is_empty() { return text }

  // A heading in quotes may have line breaks.
  header_end = survey.header_line + survey.headings.sum(heading => heading.count("\n"))
  var tidy = "", number = 0
  for line in text.split('\n') {
    number += 1
    if not mended.is_empty() and survey.header_line <= number <= header_end {
      if number == header_end { tidy.add(header_row(survey, mended)) }
    } else {
      if not survey.blank_lines.has(number) { tidy.add(line) }
      tidy.push('\n')
    }
  }

  // The last line had no line break after it.
  _ = tidy.pop()
  tidy
}

// This ends with a line break.
fn header_row(survey: Survey, mended: Map<Int, Text>) -> Text {
  var writer = csv.Writer.for_programs(survey.separator, line_ending: :lf)
  for column, heading in survey.headings { writer.write_cell(mended.get(column) else heading) }
  writer.take_text()
}

fn decode_rows(text: Str, separator: csv.Separator) -> List<Row> {
  decimal_mark: csv.DecimalMark? = if separator == ';' { :comma } else { none }
  csv.decode<Row>(text, separator, csv.RecordOptions { trim_cells: true, decimal_mark })
}
