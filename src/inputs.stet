// Reads a job, the rates and the distance table from text.
//
// An unknown JSON field is refused, since a misspelled "floors" would otherwise go uncharged.
import csv
import json
import ./distances { DistanceTable, Way }
import ./jobs { Job }
import ./rates { Rates }
import ./units { Count, Kilometres, Name }

const padding = ascii_set(" \t")

pub fn read_job(text: Str) -> Job {
  var job = json.decode_strict<Job>(text)

  // The distance table's cells are trimmed, so a place that kept its padding could have no row.
  for edit entry in job.stops { entry.place = entry.place.trim_chars(padding) }
  job
}

pub fn read_rates(text: Str) -> Rates { json.decode_strict<Rates>(text) }

// A way as the table gives it. Dispatchers leave `ferries` blank where there's none.
data Row { from: Name, to: Name, km: Kilometres, ferries: Count? }

Row is csv.Csv

// Reads CSV with the columns from, to, km and ferries, in any capitals. A Dutch spreadsheet saves
// that with semicolons and decimal commas, which the header gives away.
pub fn read_distances(text: Str) -> DistanceTable {
  rows = if has_semicolons(text) {
    read_rows(text, ';', csv.RecordOptions { trim_cells: true, decimal_mark: :comma })
  } else {
    read_rows(text, ',', csv.RecordOptions { trim_cells: true })
  }

  var ways = List<Way>()
  for row in take rows {
    ways.push(Way { from: row.from, to: row.to, km: row.km, ferries: row.ferries else 0 })
  }

  DistanceTable(ways)
}

fn read_rows(file: Str, separator: csv.Separator, options: csv.RecordOptions) -> List<Row> {
  text = with_blank_rows_emptied(file, separator)
  changes = header_changes(text, separator)
  if changes.is_empty() { return csv.decode<Row>(text, separator, options) }

  mended = csv.with_changes(
    text,
    csv.Writer.for_programs(separator),
    changes,
  ) catch csv.MissingRow(_) {
    panic("the header is a row of the text")
  }

  csv.decode<Row>(mended, separator, options)
}

// The CSV readers skip an empty line, but still count it in their messages.
fn with_blank_rows_emptied(text: Str, separator: csv.Separator) -> Text {
  var reader = csv.reader(text, separator), blank_lines = Set<Int>()

  // A row that doesn't parse is left for `csv.decode` to report, after any fault above it.
  while reader.next() catch _ { false } {
    if is_blank(reader.row) { blank_lines.add(reader.line) }
  }

  if blank_lines.is_empty() { return text }

  var emptied = "", number = 0
  for line in text.split('\n') {
    if number > 0 { emptied.push('\n') }
    number += 1
    if not blank_lines.has(number) { emptied.add(line) }
  }

  emptied
}

fn is_blank(cells: [Text]) -> Bool { cells.all(cell => cell.trim_chars(padding).is_empty()) }

// `csv.decode` needs the four headings in small letters, and no other heading twice.
fn header_changes(text: Str, separator: csv.Separator) -> List<csv.Change> {
  var header = csv.reader(text, separator), changes = List<csv.Change>(), seen = Set<Text>()
  _ = header.next()
  needed = csv.column_names<Row>()
  for column, heading in header.row {
    var name = heading.lower_ascii()
    trimmed = copy name.trim_chars(padding)
    if needed.has(trimmed) {
      if seen.has(trimmed) {
        fail csv.ParseError { line: header.line, kind: :duplicate_column }
      }

      seen.add(trimmed)
    } else if not heading.is_empty() {
      // This keeps its spelling, since the message for a missing column lists the others.
      name = heading
      while seen.has(name) { name.add(" (column {column + 1})") }
      seen.add(name)
    }

    if name != heading { changes.push(:set(header.row_number, column, name)) }
  }

  changes
}

// Either kind of file may have the other's separator in the heading of some other column. If both
// separators give the four headings, the one that gives them in small letters wins.
fn has_semicolons(text: Str) -> Bool {
  between_commas = headings(text, ',')
  between_semicolons = headings(text, ';')
  if has_each_column(between_commas) { return false }
  if has_each_column(between_semicolons) { return true }
  between_semicolons.size > 1
    and not has_each_column(between_commas.map(heading => heading.lower_ascii()))
}

fn has_each_column(header: [Text]) -> Bool {
  csv.column_names<Row>().all(name => header.any(heading => heading.trim() == name))
}

fn headings(text: Str, separator: csv.Separator) -> List<Text> {
  var reader = csv.reader(text, separator)

  // With the wrong separator, a header that has quotes doesn't parse.
  while reader.next() catch _ { false } {
    if not is_blank(reader.row) { return reader.row }
  }

  []
}
