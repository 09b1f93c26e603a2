// Reads a job, the rates and the distance table from text.
//
// An unknown JSON field is refused, since a misspelled "floors" would otherwise go uncharged.
import csv
import json
import ./distances { DistanceTable, Way }
import ./jobs { Job }
import ./quotes { Rates }

const padding = ascii_set(" \t")

pub fn read_job(text: Str) -> Job {
  var job = json.decode_strict<Job>(text)

  // The distance table's cells are trimmed, so a place that kept its padding could have no row.
  for edit stop in job.stops { stop.place = stop.place.trim_chars(padding) }
  job
}

pub fn read_rates(text: Str) -> Rates { json.decode_strict<Rates>(text) }

// Reads CSV with the columns from, to, km and ferries. A Dutch spreadsheet saves that with
// semicolons and decimal commas, which the header gives away.
pub fn read_distances(text: Str) -> DistanceTable {
  DistanceTable(
    if has_semicolons(text) {
      csv.decode<Way>(text, ';', csv.RecordOptions { trim_cells: true, decimal_mark: :comma })
    } else {
      csv.decode<Way>(text, ',', csv.RecordOptions { trim_cells: true })
    }
  )
}

// A file with commas may have a semicolon in the heading of some other column.
fn has_semicolons(text: Str) -> Bool {
  between_commas = headings(text, ',').map(heading => copy heading.trim())
  headings(text, ';').size > 1 and not csv.column_names<Way>().all(name => between_commas.has(name))
}

fn headings(text: Str, separator: csv.Separator) -> List<Text> {
  var reader = csv.reader(text, separator)

  // With the wrong separator, a header that has quotes doesn't parse.
  _ = reader.next() catch _ { return [] }
  reader.row
}
