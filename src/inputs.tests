import random
import ./distances { TableProblem }
import ./jobs { Entry }

const demo_job: Str = embed "../demo/job.json"
const demo_rates: Str = embed "../demo/rates.json"
const timed_rates: Str = embed "../demo/timed_rates.json"

// ---- The job and the rates ----

fn job_problem(right: Str, wrong: Str) -> Text {
  _ = read_job(demo_job.replace(right, wrong)) catch e { return "{e}" }
  "accepted"
}

fn rates_problem(right: Str, wrong: Str) -> Text {
  _ = read_rates(demo_rates.replace(right, wrong)) catch e { return "{e}" }
  "accepted"
}

test "a job's extras may be left out" {
  expect read_job(`{"parcels": {}, "stops": [{"place": "Dam"}]}`)
    == Job { parcels: Map(), stops: [Entry { place: "Dam" }] }
}

test "a mistake in a job is refused, with where it is" {
  expect job_problem("6.5", "-6.5") == `"parcels.*.kg, line 4": can't be negative`
  expect job_problem(`"bread":`, `"cheese":`) == `"parcels.*, line 4": appears twice`
  expect job_problem("Singel 600", " ") == `"stops[1].place": can't be blank`
  expect job_problem(": 12", ": -12") == `"stops[1].wait_minutes": can't be negative`
  expect job_problem(": 10", ": 101") == `"discount.percent": can't be over 100`
  expect job_problem(": 10", ": -1") == `"discount.percent": can't be negative`
  expect job_problem("floors", "floor")
    == `"stops[3]": line 12: floor isn't allowed here. Did you mean floors?`
}

test "a mistake in the rates is refused, with where it is" {
  expect rates_problem("1.45", "-1") == `"vehicles[2].per_km": can't be negative`
  expect rates_problem(`"per_floor": 0.75,`, "") == `"doorstep.per_floor": is needed`
  expect rates_problem("1.45", "1.455")
    == `"vehicles[2].per_km": must have at most 2 digits after the point`
  expect rates_problem("bakfiets + trailer", "bakfiets")
    == `"vehicles": two vehicles have the same name`
}

test "an entry's times have to be HH:MM" {
  field = each("not_before", "not_after")
  time = each(`"9:30"`, `"09:30:00"`, `""`, "930", "true")
  expect read_job(demo_job.replace(`"floors": 3`, "\"{field}\": {time}")) fails json.Error(_)
}

test "a speed has up to three decimals, and minutes are whole, complete and never negative" {
  expect read_rates(timed_rates.replace(": 16", ": 0.001")).vehicles[0].km_per_hour == 0.001

  (right, wrong) = each(
    (": 16", ": 16.0005"),
    (": 16", ": -16"),
    (`"per_stop": 4`, `"per_stop": 4.5`),
    (`"per_stop": 4`, `"per_stop": -4`),
    (`"per_stop": 4,`, ""),
    (`"per_floor": 1,`, ""),
    (`, "per_ferry": 12`, ""),
    (`"within_minutes": 45`, `"within_minutes": 45.5`),
    (`"within_minutes": 45`, `"within_minutes": -1`),
  )

  expect read_rates(timed_rates.replace(right, wrong)) fails json.Error(_)
}

// ---- Tables that are written out ----

fn refused_line(text: Str) -> Int? {
  _ = read_distances(text) catch e {
    return match e {
      csv.ParseError(problem) => problem.line
      csv.RecordError(problem) => problem.line
      TableProblem(_) => none
    }
  }

  none
}

test "distances are read with commas, or as a Dutch spreadsheet saves them" {
  text = each("from,to,km,ferries\nA,B,1.25,1\n", "\u{feff}from;to;km;ferries\r\nA;B;1,25;1\r\n")
  expect read_distances(text).way("A", "B") == Way { from: "A", to: "B", km: 1.25, ferries: 1 }
}

test "a negative distance or a missing column is refused" {
  expect read_distances("from,to,km,ferries\nA,B,-1,0\n") fails csv.RecordError(_)
  expect read_distances("from,to,km,ferry\nA,B,1,1\n") fails csv.RecordError(_)
}

test "blank lines and other columns don't hide the separator" {
  text = each(
    "\nfrom;to;km;ferries\nA;B;1,25;1\n",
    "\u{feff}\r\nfrom;to;km;ferries\r\nA;B;1,25;1\r\n",
    "\"checked\nby\";from;to;km;ferries\nAnouk;A;B;1,25;1\n",
    "from,to,km,ferries,bridges; tunnels\nA,B,1.25,1,\n",
    "from;to;km;ferries;bridges, tunnels\nA;B;1,25;1;\n",
    "From,To,Km,Ferries,bridges; tunnels\nA,B,1.25,1,\n",
    "from;to;km;ferries;was,From,To,Km,Ferries\nA;B;1,25;1;\n",
    "from,to,km,ferries,was;From;To;Km;Ferries\nA,B,1.25,1,\n",
    "from;to;km;ferries;open on mon, tue, wed, thu, fri, sat\nA;B;1,25;1;\n",
  )
  expect read_distances(text).way("A", "B") == Way { from: "A", to: "B", km: 1.25, ferries: 1 }
}

test "a spreadsheet's empty row is skipped, and a bad cell is refused with its line" {
  text = "\nFrom;To;Km;Ferries;\"post\ncode\";\"post\ncode\"\n;;;;;\nA;B;1;0;;\n"
  expect read_distances(text).way("A", "B")?.km == 1
  expect read_distances(text + "A;C;far;0;;\n") fails csv.RecordError { line: 7, .. }
}

test "only spaces and tabs are blank, and the other kind of file's separator isn't" {
  row = each("\"\n\",,,", "\u{a0},,,", ";;;")
  expect refused_line("from,to,km,ferries\n{row}\nA,B,1,0\n") == 2
}

test "a row that doesn't parse is reported first only if the header needs mending" {
  rows = "A,B,far,0\nA,\"C\"x,1,0\n"
  expect refused_line("from,to,km,ferries\n{rows}") == 2
  expect refused_line("From,to,km,ferries\n{rows}") == 3
}

test "a heading that ends in a form feed gives the separator away, but names no column" {
  expect read_distances("from,to,km,ferries\u{c},bridges; tunnels\n") fails csv.RecordError {
    column: "ferries",
    ..,
  }
}

// ---- Tables that are drawn ----

const four_headings: List<Text> = ["from", "to", "km", "ferries"]
const dam_to_ndsm = Way { from: "Dam", to: "NDSM", km: 1.25, ferries: 1 }

// A table's rows, from its header on, with each cell as it's written in the file.
data Sheet {
  rows: List<List<Text>>,
  separator: Text,
  start: Text = "",  // comes before the first row
  line_end: Text = "\r\n",
  ends_last_line: Bool = true,
}

fn Sheet.new(ways: [Way], separator: Str) -> Sheet {
  var rows: List<List<Text>> = [four_headings]
  for way in ways {
    km = way.km.text()
      .without_trailing_zeros()
      .replace(".", if separator == ";" { "," } else { "." })
    rows.push([as_cell(way.from, separator), as_cell(way.to, separator), km, "{way.ferries}"])
  }

  Sheet { rows, separator }
}

fn Sheet.text(self) -> Text {
  text = @start + @rows.map(row => row.join(@separator)).join(@line_end)
  if @ends_last_line { text + @line_end } else { text }
}

fn Sheet.add_column(edit self, heading: Str, cell: Str, column: Size = 4) {
  for at in 0..@rows.size {
    @rows[at].insert(column, as_cell(if at == 0 { heading } else { cell }, @separator))
  }
}

fn Sheet.retype_headings(edit self, edit rng: random.Rng) {
  for edit heading in @rows[0] { heading = as_typed(heading, edit rng) }
}

// Shuffles the columns, and draws how the file begins and how its lines end.
fn Sheet.shuffle(edit self, edit rng: random.Rng) {
  var order = List.filled_by(@rows[0].size, column => column)
  rng.shuffle(edit order)
  @rows = @rows.map(row => order.map(column => row[column]))
  @start = ["", "\n", "\u{feff}", "\u{feff}\r\n"][rng.below(4)]
  @line_end = ["\n", "\r\n"][rng.below(2)]
  @ends_last_line = rng.below(2) == 0
}

fn Sheet.add_blank_rows(edit self, edit rng: random.Rng) {
  for _ in 0..1 + rng.below(4) {
    row = blank_row(edit rng)
    @rows.insert(rng.below(@rows.size + 1), row)
  }
}

// Adds quotes if the text needs them.
fn as_cell(text: Str, separator: Str) -> Text {
  if not [separator, "\"", "\n"].any(special => text.contains(special)) { return text }
  "\"" + text.replace("\"", "\"\"") + "\""
}

// Mixes capital and small letters, and may add padding.
fn as_typed(heading: Str, edit rng: random.Rng) -> Text {
  var typed = " ".repeat(rng.below(2))
  for at in 0..heading.size {
    letter = heading[at..at + 1]
    typed.add(if rng.below(2) == 0 { letter.upper_ascii() } else { letter })
  }

  typed + "\t".repeat(rng.below(2))
}

// A cell as it's written in the file: empty, or spaces and tabs, and sometimes in quotes.
fn blank_cell(edit rng: random.Rng) -> Text {
  var cell = ""
  for _ in 0..rng.below(3) { cell.add([" ", "\t"][rng.below(2)]) }
  if rng.below(4) == 0 { "\"{cell}\"" } else { cell }
}

fn blank_row(edit rng: random.Rng) -> List<Text> {
  List.filled_by(1 + rng.below(8), _ => blank_cell(edit rng))
}

fn draw_ways(edit rng: random.Rng) -> List<Way> {
  List.filled_by(1 + rng.below(4), at => {
    // The lines inside this name only look like blank rows.
    Way { from: "Dam\n \n,\n;\n{at}", to: "NDSM", km: 1.25, ferries: rng.below(3) }
  })
}

fn draw_sheet(ways: [Way], edit rng: random.Rng) -> Sheet {
  var sheet = Sheet(ways, [",", ";"][rng.below(2)])
  sheet.add_column("note", "")
  if rng.below(2) == 0 { sheet.retype_headings(edit rng) }
  sheet.shuffle(edit rng)
  sheet
}

// Text that's drawn from these often has the characters that a CSV reader may treat specially.
table Mark  | text: Str {
  letter    | "x"
  digit     | "1"
  comma     | ","
  semicolon | ";"
  quote     | "\""
  space     | " "
  tab       | "\t"
  no_break  | "\u{a0}"
  line_feed | "\n"
}

fn spelled(marks: [Mark]) -> Text { marks.map(mark => mark.text).join("") }

test "a table is read back, whatever other column it has" (heading: List<Mark>, note: List<Mark>) {
  var sheet = Sheet([dam_to_ndsm], each(",", ";"))
  sheet.add_column(spelled(heading), spelled(note), column: each(0, 2, 4))
  sheet.start = each("", "\n", "\u{feff}\r\n")
  expect read_distances(sheet.text()).way("Dam", "NDSM") == dam_to_ndsm
}

test "a table is read back, in any capitals and whatever other headings it repeats" (
  others: List<List<Mark>>,
  seed: u64,
) {
  var rng = random.new(seed), sheet = Sheet([dam_to_ndsm], each(",", ";"))
  sheet.retype_headings(edit rng)
  for marks in others {
    for _ in 0..1 + rng.below(3) { sheet.add_column(spelled(marks), "9") }
  }

  sheet.shuffle(edit rng)
  distance_table = read_distances(sheet.text())
  expect distance_table.way("Dam", "NDSM") == dam_to_ndsm
  expect distance_table.way("dam", "ndsm") is none
}

test "a table that has one of the four headings twice is refused, in any capitals" (seed: u64) {
  var rng = random.new(seed), sheet = Sheet([dam_to_ndsm], each(",", ";"))
  sheet.add_column(four_headings[each(0..4)], "9")
  sheet.retype_headings(edit rng)
  sheet.shuffle(edit rng)
  expect read_distances(sheet.text()) fails csv.ParseError { kind: :duplicate_column, .. }
}

test "a place that's spelled the same in both files has its row" (
  start: List<Mark>,
  end: List<Mark>,
) {
  place = "{spelled(start)}Dam{spelled(end)}"
  sheet = Sheet([Way { from: "A", to: place, km: 1 }], each(",", ";"))
  entered = read_job(json.encode(Job { parcels: Map(), stops: [Entry { place }] }))
  expect read_distances(sheet.text()).way("A", entered.stops[0].place)?.km == 1
}

test "a table is read back, whichever of its 0s under ferries are blank" (seed: u64) {
  var rng = random.new(seed)
  ways = draw_ways(edit rng)
  var sheet = draw_sheet(ways, edit rng)
  for edit row in sheet.rows {
    if row.find("0") is some(column) and rng.below(4) > 0 { row[column] = blank_cell(edit rng) }
  }

  expect read_distances(sheet.text()) == DistanceTable(ways)
}

test "a table is read back, whatever blank rows are added to it" (seed: u64) {
  var rng = random.new(seed)
  ways = draw_ways(edit rng)
  var sheet = draw_sheet(ways, edit rng)
  sheet.add_blank_rows(edit rng)
  expect read_distances(sheet.text()) == DistanceTable(ways)
}

test "a row that's blank but for one cell is refused, with its line in the file" (seed: u64) {
  var rng = random.new(seed)
  var sheet = draw_sheet(draw_ways(edit rng), edit rng)
  var row = blank_row(edit rng)
  row[rng.below(row.size)] = "?"
  sheet.rows.insert(1 + rng.below(sheet.rows.size), row)
  sheet.add_blank_rows(edit rng)

  text = sheet.text()
  expect refused_line(text) == 1 + text.cut('?').0.count("\n")
}
