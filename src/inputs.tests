import random
import ./distances { TableProblem }
import ./jobs { Entry }

const demo_job: Str = embed "../demo/job.json"
const demo_rates: Str = embed "../demo/rates.json"
const timed_rates: Str = embed "../demo/timed_rates.json"

fn job_problem(right: Str, wrong: Str) -> Text {
  _ = read_job(demo_job.replace(right, wrong)) catch e { return "{e}" }
  "accepted"
}

fn rates_problem(right: Str, wrong: Str) -> Text {
  _ = read_rates(demo_rates.replace(right, wrong)) catch e { return "{e}" }
  "accepted"
}

test "a job's extras may be left out" {
  expect read_job(`{"parcels": {}, "stops": [{"place": "Dam"}]}`)
    == Job { parcels: Map(), stops: [Entry { place: "Dam" }] }
}

test "a mistake in a job is refused, with where it is" {
  expect job_problem("6.5", "-6.5") == `"parcels.*.kg, line 4": can't be negative`
  expect job_problem(`"bread":`, `"cheese":`) == `"parcels.*, line 4": appears twice`
  expect job_problem("Singel 600", " ") == `"stops[1].place": can't be blank`
  expect job_problem(": 12", ": -12") == `"stops[1].wait_minutes": can't be negative`
  expect job_problem(": 10", ": 101") == `"discount.percent": can't be over 100`
  expect job_problem(": 10", ": -1") == `"discount.percent": can't be negative`
  expect job_problem("floors", "floor")
    == `"stops[3]": line 12: floor isn't allowed here. Did you mean floors?`
}

test "a mistake in the rates is refused, with where it is" {
  expect rates_problem("1.45", "-1") == `"vehicles[2].per_km": can't be negative`
  expect rates_problem(`"per_floor": 0.75,`, "") == `"doorstep.per_floor": is needed`
  expect rates_problem("1.45", "1.455")
    == `"vehicles[2].per_km": must have at most 2 digits after the point`
  expect rates_problem("bakfiets + trailer", "bakfiets")
    == `"vehicles": two vehicles have the same name`
}

test "an entry's times have to be HH:MM" {
  field = each("not_before", "not_after")
  time = each(`"9:30"`, `"09:30:00"`, `""`, "930", "true")
  expect read_job(demo_job.replace(`"floors": 3`, "\"{field}\": {time}")) fails json.Error(_)
}

test "a speed has up to three decimals, and minutes are whole, complete and never negative" {
  expect read_rates(timed_rates.replace(": 16", ": 0.001")).vehicles[0].km_per_hour == 0.001

  (right, wrong) = each(
    (": 16", ": 16.0005"),
    (": 16", ": -16"),
    (`"per_stop": 4`, `"per_stop": 4.5`),
    (`"per_stop": 4`, `"per_stop": -4`),
    (`"per_stop": 4,`, ""),
    (`"per_floor": 1,`, ""),
    (`, "per_ferry": 12`, ""),
    (`"within_minutes": 45`, `"within_minutes": 45.5`),
    (`"within_minutes": 45`, `"within_minutes": -1`),
  )

  expect read_rates(timed_rates.replace(right, wrong)) fails json.Error(_)
}

test "distances are read with commas, or as a Dutch spreadsheet saves them" {
  text = each("from,to,km,ferries\nA,B,1.25,1\n", "\u{feff}from;to;km;ferries\r\nA;B;1,25;1\r\n")
  expect read_distances(text).way("A", "B") == Way { from: "A", to: "B", km: 1.25, ferries: 1 }
}

test "a negative distance or a missing column is refused" {
  expect read_distances("from,to,km,ferries\nA,B,-1,0\n") fails csv.RecordError(_)
  expect read_distances("from,to,km,ferry\nA,B,1,1\n") fails csv.RecordError(_)
}

test "blank lines and other columns don't hide the separator" {
  text = each(
    "\nfrom;to;km;ferries\nA;B;1,25;1\n",
    "\u{feff}\r\nfrom;to;km;ferries\r\nA;B;1,25;1\r\n",
    "\"checked\nby\";from;to;km;ferries\nAnouk;A;B;1,25;1\n",
    "from,to,km,ferries,bridges; tunnels\nA,B,1.25,1,\n",
    "from;to;km;ferries;bridges, tunnels\nA;B;1,25;1;\n",
    "From,To,Km,Ferries,bridges; tunnels\nA,B,1.25,1,\n",
    "from;to;km;ferries;was,From,To,Km,Ferries\nA;B;1,25;1;\n",
    "from,to,km,ferries,was;From;To;Km;Ferries\nA,B,1.25,1,\n",
    "from;to;km;ferries;open on mon, tue, wed, thu, fri, sat\nA;B;1,25;1;\n",
  )
  expect read_distances(text).way("A", "B") == Way { from: "A", to: "B", km: 1.25, ferries: 1 }
}

test "a spreadsheet's empty row is skipped, and a bad cell is refused with its line" {
  text = "\nFrom;To;Km;Ferries;\"post\ncode\";\"post\ncode\"\n;;;;;\nA;B;1;0;;\n"
  expect read_distances(text).way("A", "B")?.km == 1
  expect read_distances(text + "A;C;far;0;;\n") fails csv.RecordError { line: 7, .. }
}

// Text that's drawn from these often has the characters that a CSV reader may treat specially.
table Mark  | text: Str {
  letter    | "x"
  digit     | "1"
  comma     | ","
  semicolon | ";"
  quote     | "\""
  space     | " "
  tab       | "\t"
  no_break  | "\u{a0}"
  line_feed | "\n"
}

fn spelled(marks: [Mark]) -> Text { marks.map(mark => mark.text).join("") }

fn as_csv(rows: [List<Text>], separator: csv.Separator) -> Text {
  var writer = csv.Writer.for_programs(separator)
  for row in rows { writer.write_row(row) }
  writer.take_text()
}

test "a table is read back, whatever other column it has" (heading: List<Mark>, note: List<Mark>) {
  is_dutch = each(false, true)
  column = each(0, 2, 4)
  start = each("", "\n", "\u{feff}\r\n")
  var header: List<Text> = ["from", "to", "km", "ferries"]
  var row: List<Text> = ["A", "B", if is_dutch { "1,25" } else { "1.25" }, "1"]
  header.insert(column, spelled(heading))
  row.insert(column, spelled(note))

  text = start + as_csv([header, row], if is_dutch { ';' } else { ',' })
  expect read_distances(text).way("A", "B") == Way { from: "A", to: "B", km: 1.25, ferries: 1 }
}

const four_headings: List<Text> = ["from", "to", "km", "ferries"]

// Mixes capital and small letters, and may add padding.
fn as_typed(heading: Str, edit rng: random.Rng) -> Text {
  var typed = " ".repeat(rng.below(2))
  for at in 0..heading.size {
    letter = heading[at..at + 1]
    typed.add(if rng.below(2) == 0 { letter.upper_ascii() } else { letter })
  }

  typed + "\t".repeat(rng.below(2))
}

// A table with one way, whose four columns are shuffled among those that `others` heads.
fn exported(others: [Text], separator: csv.Separator, edit rng: random.Rng) -> Text {
  cells: List<Text> = ["Dam", "NDSM", if separator == ';' { "1,25" } else { "1.25" }, "1"]
  var columns: List<(Text, Text)> = others.map(heading => (heading, "9"))
  for at, heading in four_headings { columns.push((as_typed(heading, edit rng), cells[at])) }
  rng.shuffle(edit columns)
  ["", "\n", "\u{feff}", "\u{feff}\r\n"][rng.below(4)]
    + as_csv([columns.map(column => column.0), columns.map(column => column.1)], separator)
}

test "a table is read back, in any capitals and whatever other headings it repeats" (
  others: List<List<Mark>>,
  seed: u64,
) {
  var rng = random.new(seed)
  repeated = others.flat_map(marks => List.filled(1 + rng.below(3), spelled(marks)))
  distance_table = read_distances(exported(repeated, each(',', ';'), edit rng))
  expect distance_table.way("Dam", "NDSM") == Way { from: "Dam", to: "NDSM", km: 1.25, ferries: 1 }
  expect distance_table.way("dam", "ndsm") is none
}

test "a table that has one of the four headings twice is refused, in any capitals" (seed: u64) {
  var rng = random.new(seed)
  again = as_typed(four_headings[each(0..4)], edit rng)
  text = exported([again], each(',', ';'), edit rng)
  expect read_distances(text) fails csv.ParseError { kind: :duplicate_column, .. }
}

test "a place that's spelled the same in both files has its row" (
  start: List<Mark>,
  end: List<Mark>,
) {
  place = "{spelled(start)}Dam{spelled(end)}"
  rows: List<List<Text>> = [["from", "to", "km", "ferries"], ["A", place, "1", "0"]]
  distance_table = read_distances(as_csv(rows, each(',', ';')))
  entered = read_job(json.encode(Job { parcels: Map(), stops: [Entry { place }] }))
  expect distance_table.way("A", entered.stops[0].place)?.km == 1
}

// A cell as it's written in the file: empty, or spaces and tabs, and sometimes in quotes.
fn blank_cell(edit rng: random.Rng) -> Text {
  var cell = ""
  for _ in 0..rng.below(3) { cell.add([" ", "\t"][rng.below(2)]) }
  if rng.below(4) == 0 { "\"{cell}\"" } else { cell }
}

// A table's rows, from its header on, with each cell as it's written in the file.
data Sheet { rows: List<List<Text>>, separator: Text, line_end: Text, byte_order_mark: Text }

fn Sheet.text(self) -> Text {
  @byte_order_mark + @rows.map(row => row.join(@separator)).join(@line_end)
}

fn draw_ways(edit rng: random.Rng) -> List<Way> {
  List.filled_by(1 + rng.below(4), at => {
    // The lines inside this name only look like blank rows.
    Way { from: "Dam\n \n,\n;\n{at}", to: "NDSM", km: 1.25, ferries: rng.below(3) }
  })
}

fn sheet_of(ways: [Way], edit rng: random.Rng) -> Sheet {
  (separator, km) = [(",", "1.25"), (";", "1,25")][rng.below(2)]
  var header = four_headings + ["note"]
  if rng.below(2) == 0 { header = header.map(heading => as_typed(heading, edit rng)) }
  var rows: List<List<Text>> = [header], order = [0, 1, 2, 3, 4]
  for way in ways {
    rows.push(["\"{way.from}\"", way.to, km, "{way.ferries}", ""])
  }

  rng.shuffle(edit order)
  Sheet {
    rows: rows.map(row => order.map(column => row[column])),
    separator,
    line_end: ["\n", "\r\n"][rng.below(2)],
    byte_order_mark: ["", "\u{feff}"][rng.below(2)],
  }
}

test "a table is read back, whichever of its 0s under ferries are blank" (seed: u64) {
  var rng = random.new(seed)
  ways = draw_ways(edit rng)
  var sheet = sheet_of(ways, edit rng)
  for edit row in sheet.rows {
    if row.find("0") is some(column) and rng.below(4) > 0 { row[column] = blank_cell(edit rng) }
  }

  expect read_distances(sheet.text()) == DistanceTable(ways)
}

fn add_blank_rows(edit sheet: Sheet, edit rng: random.Rng) {
  for _ in 0..1 + rng.below(4) {
    row = List.filled_by(1 + rng.below(8), _ => blank_cell(edit rng))
    sheet.rows.insert(rng.below(sheet.rows.size + 1), row)
  }
}

test "a table is read back, whatever blank rows are added to it" (seed: u64) {
  var rng = random.new(seed)
  ways = draw_ways(edit rng)
  var sheet = sheet_of(ways, edit rng)
  add_blank_rows(edit sheet, edit rng)
  expect read_distances(sheet.text()) == DistanceTable(ways)
}

fn refused_line(text: Str) -> Int? {
  _ = read_distances(text) catch e {
    return match e {
      csv.ParseError(problem) => problem.line
      csv.RecordError(problem) => problem.line
      TableProblem(_) => none
    }
  }

  none
}

test "a row that's blank but for one cell is refused, with its line in the file" (seed: u64) {
  var rng = random.new(seed)
  var sheet = sheet_of(draw_ways(edit rng), edit rng)
  var row = List.filled_by(1 + rng.below(8), _ => blank_cell(edit rng))
  row[rng.below(row.size)] = "?"
  sheet.rows.insert(1 + rng.below(sheet.rows.size), row)
  add_blank_rows(edit sheet, edit rng)

  text = sheet.text()
  expect refused_line(text) == 1 + text.cut('?').0.count("\n")
}

test "only spaces and tabs are blank, and the other kind of file's separator isn't" {
  row = each("\"\n\",,,", "\u{a0},,,", ";;;")
  expect refused_line("from,to,km,ferries\n{row}\nA,B,1,0\n") == 2
}

test "a row that doesn't parse is reported first only if the header needs mending" {
  rows = "A,B,far,0\nA,\"C\"x,1,0\n"
  expect refused_line("from,to,km,ferries\n{rows}") == 2
  expect refused_line("From,to,km,ferries\n{rows}") == 3
}

test "a heading that ends in a form feed gives the separator away, but names no column" {
  expect read_distances("from,to,km,ferries\u{c},bridges; tunnels\n") fails csv.RecordError {
    column: "ferries",
    ..,
  }
}
