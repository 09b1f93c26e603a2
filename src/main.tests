// These tests run the real main on a simulated machine. Like the command, they call a doorstep a
// stop.
import json
import server/scenarios { CommandResult, run_command, start_command, write_file }
import ./clock_times { ClockTime }
import ./jobs { Entry, Job, Load }
import ./units { Name }

const demo_job: Str = embed "../demo/job.json"
const untimed_rates: Str = embed "../demo/rates.json"
const demo_distances: Str = embed "../demo/distances.csv"
const demo_quote: Str = embed "../demo/quote.txt"
const timed_job: Str = embed "../demo/timed_job.json"
const timed_rates: Str = embed "../demo/timed_rates.json"
const tables = "--rates rates --distances distances"
const top_up_label = "Top-up to the hourly minimum"

const wester = "Westerstraat 40"
const singel = "Singel 600"
const cuyp = "Albert Cuypstraat 12"
const ndsm = "NDSM-plein 28"
const cheese: (Name, Load) = ("cheese", Load { kg: 45, litres: 60 })
const letter: (Name, Load) = ("letter", Load { kg: 1, litres: 1 })

// ---- Running the command. Only a helper whose name begins with `run_` does that. ----

fn with_tool(scene: fn()) {
  scenarios.run(
    main,
    autostart: false,
    files: [("job", demo_job), ("rates", untimed_rates), ("distances", demo_distances)],
    scene,
  )
}

// Each run writes both tables, so that none depends on what an earlier one left behind.
fn run_text(job: Str, rates: Str = timed_rates, distances: Str = demo_distances) -> CommandResult {
  write_file("rates", rates)
  write_file("distances", distances)
  run_command(tables, input: job)
}

fn run_job(job: Job, rates: Str = timed_rates, distances: Str = demo_distances) -> CommandResult {
  run_text(json.encode(job), rates, distances)
}

fn run_edited_demo(right: Str, wrong: Str) -> CommandResult {
  run_text(demo_job.replace(right, wrong), untimed_rates)
}

// ---- Jobs and rates. A job starts at 09:00, unless its helper's name says that it's untimed. ----

fn untimed_job(parcels: [(Name, Load)], entries: [Entry]) -> Job {
  Job { parcels: Map.of_pairs(parcels), stops: entries }
}

fn untimed(job: Job) -> Job { Job { ..job, start: none } }

fn delivery(parcel: (Name, Load), from: Name, to: Name) -> Job {
  Job {
    parcels: Map.of_pairs([parcel]),
    stops: [Entry { place: from, pick_up: [parcel.0] }, Entry { place: to, drop_off: [parcel.0] }],
    start: ClockTime(9, 0),
  }
}

fn town_letter() -> Job { delivery(letter, wester, singel) }

fn ferry_letter() -> Job { delivery(letter, cuyp, ndsm) }

fn untimed_entry_at(place: Name) -> Job { untimed_job([], [Entry { place }]) }

fn early_cheese() -> Job {
  var job = delivery(cheese, wester, singel)
  job.stops[1].not_before = ClockTime(9, 30)
  job
}

fn timed_demo() -> Job {
  Job { ..bike_pricing.read_job(demo_job), start: ClockTime(9, 0) }
}

// Entry 1 drops off a letter at Singel 600, and entry 2 picks up the reply there.
fn letter_and_reply() -> Job {
  Job {
    stops: [
      Entry { place: wester, pick_up: ["letter"] },
      Entry { place: singel, drop_off: ["letter"], not_after: ClockTime(9, 15), wait_minutes: 20 },
      Entry { place: singel, pick_up: ["reply"], not_before: ClockTime(10, 0) },
      Entry { place: cuyp, drop_off: ["reply"] },
    ],
    parcels: Map.of_pairs([letter, ("reply", letter.1)]),
    start: ClockTime(9, 0),
  }
}

fn letter_opening_at(opens: ClockTime, urgency: Name = "rush") -> Job {
  var job = Job { ..town_letter(), urgency }
  job.stops[1].not_before = opens
  job
}

// Gives the job's last entry this `not_after`.
fn due_by(take job: Job, due: ClockTime) -> Job {
  job.stops[job.stops.size - 1].not_after = due
  job
}

// `minimum` is written into the rates' JSON as it stands.
fn rates_with_minimum(minimum: Str) -> Text {
  field = `"rider_percent": 70`
  timed_rates.replace(field, "{field}, \"rider_minimum_per_hour\": {minimum}")
}

// ---- Reading what the command printed ----

fn exits(exit_code: u8, message: Str) -> CommandResult {
  CommandResult { exit_code, stderr: "bike-quote: {message}\n" }
}

fn closed_until(opens: Str) -> CommandResult {
  exits(1, "'Singel 600' doesn't open until {opens}, but the urgency promises 09:45")
}

fn has_line(quoted: CommandResult, start: Str, amount: Str) -> Bool {
  quoted.stdout.lines().any(line => line.starts_with(start) and line.ends_with(" {amount}"))
}

fn expect_quote(quoted: CommandResult, vehicle: Str, price: Str, pay: Str) {
  expect quoted.stderr == "" and quoted.exit_code == 0
  expect quoted.stdout.starts_with("{vehicle}, ")
  expect has_line(quoted, "Customer's price", price) and has_line(quoted, "Rider's pay", pay)
}

fn stop_times(quoted: CommandResult) -> List<Text> {
  stop_lines = quoted.stdout.lines().filter(line => line.starts_with("Stop at "))
  stop_lines.map(line => {
    (_, some(rest)) = line.cut_text(", ") else panic("the stop has no times")
    copy rest.cut_text("  ").0
  })
}

fn line_lengths(quoted: CommandResult) -> List<Int> {
  quoted.stdout.lines().map(line => Int(line.char_count()))
}

fn expect_wait_for_reply(quoted: CommandResult, until: Str, minutes: Int, price: Str) {
  expect stop_times(quoted)[1] == "09:12 to {until}"
  expect quoted.stdout.contains("  {minutes} min waiting")
  expect has_line(quoted, "Customer's price", price)
}

// ---- The command ----

test "the demo is quoted, from a file or from standard input" with scenarios {
  with_tool(() => {
    expect run_command("job {tables}") == CommandResult { stdout: demo_quote }
    expect run_command(tables, input: demo_job) == CommandResult { stdout: demo_quote }
  })
}

test "a job that can't be done exits with 1, and says why" with scenarios {
  with_tool(() => {
    expect run_edited_demo("45", "450")
      == exits(1, "no bike or trailer carries the peak load of 464.5 kg, 285 L")
    expect run_edited_demo(`["tulips"]`, "[]") == exits(1, "parcel 'tulips' is never picked up")
    expect run_edited_demo(`["tulips"]`, `["bread"]`)
      == exits(1, "parcel 'bread' is picked up more than once")
    expect run_edited_demo(`["cheese"]`, `["gouda"]`)
      == exits(1, "parcel 'gouda' is dropped off, but isn't listed")
    expect run_edited_demo("Singel 600", "Dam")
      == exits(1, "the distance table has no row between 'Westerstraat 40' and 'Dam'")
    expect run_edited_demo("express", "now") == exits(1, "the rates have no urgency named 'now'")
    expect run_edited_demo(": 12", ": {Int.max_value()}")
      == exits(1, "the job's numbers are too large to work with")
  })
}

// Each step adds a fault that's reported ahead of all those that the job already has.
test "a job with several faults is refused for the one that's looked for first" with scenarios {
  with_tool(() => {
    var job = due_by(Job { ..town_letter(), urgency: "rush" }, ClockTime(9, 1))
    expect run_job(job).stderr.contains("reaches 'Singel 600' by 09:01")

    job.parcels["letter"] = Load { kg: 1000, litres: 1 }
    expect run_job(job).stderr.contains("carries the peak load")

    job.stops.push(Entry { place: singel, not_before: ClockTime(14, 0) })
    expect run_job(job) == closed_until("14:00")

    job.stops[1].wait_minutes = 1
    job.stops[2].wait_minutes = Int.max_value()
    expect run_job(job).stderr.contains("too large")

    job.stops[0].place = "Dam"
    expect run_job(job).stderr.contains("has no row")

    job.stops[1].drop_off.clear()
    expect run_job(job).stderr.contains("is never dropped off")

    job.start = none
    expect run_job(job).stderr.contains("needs a start")

    job.urgency = "now"
    expect run_job(job).stderr.contains("no urgency named")
  })
}

test "a reader that goes away ends the tool with 141" with scenarios {
  with_tool(() => {
    process = start_command("job {tables}")
    process.close_output()
    expect process.wait_for_exit(1m) == 141
  })
}

// ---- Reading the job and the rates ----

test "input that can't be read exits with 2, and says which" with scenarios {
  with_tool(() => {
    expect run_command("x {tables}") == exits(2, `job: "x": no such file or folder`)
    expect run_edited_demo(": 12", ": -1")
      == exits(2, `job: "stops[1].wait_minutes": can't be negative`)
  })
}

test "a stray space after a place, in both files, doesn't change the quote" with scenarios {
  with_tool(() => {
    job = demo_job.replace("Singel 600", "Singel 600 ")
    distances = demo_distances.replace("Singel 600", "Singel 600 ")
    expect run_text(job, untimed_rates, distances) == CommandResult { stdout: demo_quote }
  })
}

test "a time in any other form, or a speed of 0, exits with 2" with scenarios {
  with_tool(() => {
    for start in ["9:00", "24:00"] {
      expect run_text(json.encode(early_cheese()).replace("09:00", start), untimed_rates)
        == exits(2, `job: "start": must be a time as HH:MM, from 00:00 to 23:59`)
    }

    expect run_job(early_cheese(), timed_rates.replace(": 16", ": 0"))
      == exits(2, `rates: "vehicles[0].km_per_hour": has to be above zero`)
  })
}

test "a minimum that isn't an amount of euros exits with 2" with scenarios {
  (minimum, reason) = each(
    ("-1", "can't be negative"),
    ("24.001", "must have at most 2 digits after the point"),
    ("true", "must be a number"),
    (`"24 euros"`, "isn't valid"),
  )

  with_tool(() => {
    expect run_job(ferry_letter(), rates_with_minimum(minimum))
      == exits(2, "rates: \"rider_minimum_per_hour\": {reason}")
  })
}

// A letter whose times and urgency are `null`.
const null_letter = """
  \{"start": null, "urgency": null, "parcels": \{"letter": \{"kg": 1, "litres": 1}}, "stops": [
    \{"place": "Westerstraat 40", "pick_up": ["letter"], "not_before": null},
    \{"place": "Singel 600", "drop_off": ["letter"], "not_after": null}
  ]}
  """

test "a null counts as left out" with scenarios {
  with_tool(() => {
    quoted = run_text(null_letter)
    expect_quote(quoted, "city bike", price: "11.52", pay: "8.06")
    expect not quoted.stdout.contains(":")

    rush = run_text(
      null_letter.replace(`"urgency": null`, `"urgency": "rush"`),
      timed_rates.replace(`"within_minutes": 45`, `"within_minutes": null`),
    )

    expect_quote(rush, "city bike", price: "22.28", pay: "15.60")
    expect has_line(rush, "Urgency", "10.76")

    no_speed = timed_rates.replace(`"km_per_hour": 14`, `"km_per_hour": null`)
    expect run_job(town_letter(), no_speed)
      == exits(1, "a timed job needs a km_per_hour for 'bakfiets + trailer' in the rates")
  })
}

// ---- Reading the distance table ----

test "a table that's unsound or isn't UTF-8 exits with 2, and says why" with scenarios {
  with_tool(() => {
    write_file("distances", "from,to,km,ferries\nA,B,1,0\nA,B,2,0\n")
    expect run_command("job {tables}")
      == exits(2, "distances: there are two different rows from 'A' to 'B'")

    write_file("distances", "from,to,km,ferries\nA,A,1,0\n")
    expect run_command("job {tables}")
      == exits(2, "distances: the row from 'A' to itself has to be 0 km, with no ferries")

    // This is how Windows-1252 spells Café.
    write_file("distances", concat(["from,to,km,ferries\nCaf", [0xe9], ",B,1,0\n"]))
    expect run_command("job {tables}") == exits(2, "distances: the text isn't UTF-8")
  })
}

test "a table is read with capitals in its headings, or two postcode columns" with scenarios {
  text = each(
    "From;To;KM;Ferries\nWesterstraat 40;Singel 600;2,1;0\n",
    "from,postcode,to,postcode,km,ferries\nWesterstraat 40,1015 MK,Singel 600,1017 AZ,2.1,0\n",
  )

  with_tool(() => {
    quoted = run_job(untimed(delivery(cheese, wester, singel)), untimed_rates, text)
    expect_quote(quoted, "bakfiets", price: "15.36", pay: "10.75")
  })
}

test "a table with both km and KM exits with 2" with scenarios {
  with_tool(() => {
    text = "from,to,km,ferries,KM\nWesterstraat 40,Singel 600,2.1,0,9\n"
    expect run_job(untimed(delivery(cheese, wester, singel)), untimed_rates, text)
      == exits(2, "distances: two columns have the same name, on line 1")
  })
}

test "a blank ferries cell means no ferry" with scenarios {
  blanked = demo_distances.replace("1.6,0", "1.6, ").replace(",0\n", ",\n")
  with_tool(() => {
    quoted = run_job(town_letter(), distances: blanked)
    expect_quote(quoted, "city bike", price: "11.52", pay: "8.06")

    across = run_job(ferry_letter(), distances: blanked)
    expect_quote(across, "city bike", price: "16.16", pay: "11.31")
    expect has_line(across, "  1 ferry", "2.00")
  })
}

test "any other blank, a short row or a bad ferries cell exits with 2" with scenarios {
  (row, reason) = each(
    (",Singel 600,2.1,0", "from: can't be blank"),
    ("Westerstraat 40, ,2.1,", "to: can't be blank"),
    (
      "Westerstraat 40,Singel 600,,0",
      "km: is empty, but must be a number with at most 3 decimal places",
    ),
    ("Westerstraat 40,Singel 600,2.1", "a row has a different number of cells than the header"),
    ("Westerstraat 40,Singel 600,2.1,-1", "ferries: can't be negative"),
    ("Westerstraat 40,Singel 600,2.1,null", "ferries: must be a whole number"),
  )

  with_tool(() => {
    text = demo_distances.replace("Westerstraat 40,Singel 600,2.1,0", row)
    expect run_job(town_letter(), distances: text) == exits(2, "distances: {reason}, on line 2")
  })
}

test "blank rows are skipped in a Dutch table, but count as lines" with scenarios {
  text = ";;;\nfrom;to;km;ferries\n ; ; ; \nWesterstraat 40;Singel 600;2,1;\n"
  with_tool(() => {
    quoted = run_job(town_letter(), distances: text)
    expect_quote(quoted, "city bike", price: "11.52", pay: "8.06")

    refusal = run_job(town_letter(), distances: text.replace("2,1", "x"))
    expect refusal.exit_code == 2 and refusal.stderr.ends_with(", on line 4\n")
  })
}

test "blank rows of any length are skipped, and aren't a table by themselves" with scenarios {
  (above, below) = ("  \n,,,\n", "  \n,\n")
  with_tool(() => {
    quoted = run_job(town_letter(), distances: "{above}{demo_distances}{below}")
    expect_quote(quoted, "city bike", price: "11.52", pay: "8.06")
    expect run_job(town_letter(), distances: "{above}{below}")
      == exits(2, "distances: from: there's no column with this name, on line 1")
  })
}

// ---- Parcels, stops and stairs ----

test "a parcel that's dropped off in the next entry at its place is refused" with scenarios {
  with_tool(() => {
    expect run_job(untimed(delivery(cheese, wester, wester)), untimed_rates)
      == exits(1, "parcel 'cheese' is dropped off without leaving 'Westerstraat 40'")
  })
}

test "stairs, a stray space and another parcel's ride don't hide one that stays" with scenarios {
  with_tool(() => {
    job = untimed_job(
      [("safe", Load { kg: 1000, litres: 400 }), letter],
      [
        Entry { place: wester, pick_up: ["safe", "letter"] },
        Entry { place: wester },
        Entry { place: "{wester} ", drop_off: ["safe"], floors: 2 },
        Entry { place: singel, drop_off: ["letter"] },
      ],
    )

    expect run_job(job, untimed_rates)
      == exits(1, "parcel 'safe' is dropped off without leaving 'Westerstraat 40'")
  })
}

test "a parcel that rides somewhere else and comes back is quoted" with scenarios {
  with_tool(() => {
    job = untimed_job(
      [cheese],
      [
        Entry { place: wester, pick_up: ["cheese"] },
        Entry { place: singel },
        Entry { place: wester, drop_off: ["cheese"] },
      ],
    )

    quoted = run_job(job, untimed_rates)
    expect_quote(quoted, "bakfiets", price: "21.22", pay: "14.85")
  })
}

test "parcels that only meet at a stop aren't weighed together" with scenarios {
  with_tool(() => {
    job = untimed_job(
      [("a", Load { kg: 10, litres: 40 }), ("b", Load { kg: 12, litres: 50 })],
      [
        Entry { place: wester, pick_up: ["a"] },
        Entry { place: singel, pick_up: ["b"] },
        Entry { place: singel, drop_off: ["a"] },
        Entry { place: "Albert Cuypstraat 12", drop_off: ["b"] },
      ],
    )

    quoted = run_job(job, untimed_rates)
    expect_quote(quoted, "city bike", price: "15.94", pay: "11.16")
    expect has_line(quoted, "city bike, for a peak load of 12 kg, 50 L", "4.00")
  })
}

test "stairs are charged once at a stop, for its highest floor" with scenarios {
  with_tool(() => {
    job = untimed_job(
      [letter],
      [
        Entry { place: wester, pick_up: ["letter"] },
        Entry { place: singel, floors: 3 },
        Entry { place: singel },
        Entry { place: singel, drop_off: ["letter"], floors: 3 },
      ],
    )

    quoted = run_job(job, untimed_rates)
    expect_quote(quoted, "city bike", price: "13.77", pay: "9.64")
    expect has_line(quoted, "  3 floors by stairs", "2.25")
  })
}

test "a job with one entry and no parcels is quoted, with no row in the table" with scenarios {
  with_tool(() => {
    job = Job { ..untimed_entry_at("Dam"), start: ClockTime(9, 0) }
    quoted = run_job(job)
    expect_quote(quoted, "city bike", price: "6.50", pay: "4.55")
    expect has_line(quoted, "Stop at Dam, 09:00 to 09:04", "2.50")

    topped_up = run_job(job, rates_with_minimum("90.00"))
    expect_quote(topped_up, "city bike", price: "7.95", pay: "6.00")
    expect has_line(topped_up, top_up_label, "1.45")
  })
}

// ---- Timetables and deadlines ----

test "speeds in the rates don't change the quote for a job with no times" with scenarios {
  with_tool(() => {
    expect run_job(bike_pricing.read_job(demo_job)) == CommandResult { stdout: demo_quote }
  })
}

test "a job that can't be put on the clock exits with 1, and says what to mend" with scenarios {
  with_tool(() => {
    var job = early_cheese()
    expect run_job(untimed(job))
      == exits(1, "the job needs a start, since 'Singel 600' has a not_before or a not_after")
    expect run_text(demo_job.replace("express", "rush"), timed_rates)
      == exits(1, "the job needs a start, since its urgency has within_minutes")

    no_minutes = timed_rates.lines().filter(line => not line.contains(`"minutes"`)).join("")
    expect run_job(job, no_minutes)
      == exits(1, "a timed job needs minutes in the rates: per_stop, per_floor and per_ferry")
    expect run_job(job, timed_rates.replace(`, "km_per_hour": 14`, ""))
      == exits(1, "a timed job needs a km_per_hour for 'bakfiets + trailer' in the rates")

    job.stops[1].not_after = ClockTime(9, 29)
    expect run_job(job)
      == exits(1, "an entry at 'Singel 600' has not_before 09:30, later than its not_after 09:29")
  })
}

test "a timed quote gives each stop's arrival and departure" with scenarios {
  with_tool(() => {
    quoted = run_job(timed_demo())
    expect_quote(quoted, "bakfiets", price: "42.80", pay: "33.29")
    expect has_line(quoted, "Stop at Singel 600, 09:11 to 09:27 ", "2.50")
    expect stop_times(quoted)
      == ["09:00 to 09:04", "09:11 to 09:27", "09:32 to 09:36", "10:01 to 10:08"]
  })
}

test "a tighter slot takes a faster bike, until none is fast enough" with scenarios {
  with_tool(() => {
    easy = run_job(due_by(ferry_letter(), ClockTime(9, 33)))
    expect_quote(easy, "city bike", price: "16.16", pay: "11.31")
    expect stop_times(easy)[1] == "09:33 to 09:37"

    for minute in [32, 29] {
      tight = run_job(due_by(ferry_letter(), ClockTime(9, minute)))
      expect_quote(tight, "bakfiets", price: "21.38", pay: "14.97")
      expect stop_times(tight)[1] == "09:29 to 09:33"
    }

    expect run_job(due_by(ferry_letter(), ClockTime(9, 28)))
      == exits(1, "no bike or trailer reaches 'NDSM-plein 28' by 09:28; the earliest is 09:29")
  })
}

test "the rider has to leave the last stop by 23:59" with scenarios {
  with_tool(() => {
    for (minute, vehicle, price) in [(43, "city bike", "11.52"), (44, "bakfiets", "15.36")] {
      quoted = run_job(Job { ..town_letter(), start: ClockTime(23, minute) })
      expect quoted.stdout.starts_with("{vehicle}, ")
        and has_line(quoted, "Customer's price", price)
      expect stop_times(quoted)[1] == "23:55 to 23:59"
    }

    expect run_job(Job { ..town_letter(), start: ClockTime(23, 45) })
      == exits(1, "the job runs past midnight")
  })
}

// ---- Waiting ----

test "a slower bike is chosen if it saves more in waiting than its ride adds" with scenarios {
  with_tool(() => {
    quoted = run_job(early_cheese())
    expect_quote(quoted, "city bike + trailer", price: "22.05", pay: "15.44")
    expect stop_times(quoted)[1] == "09:15 to 09:34"
    expect has_line(quoted, "  15 min waiting", "5.00")
  })
}

test "one stop may have a drop that's due before its pickup is ready" with scenarios {
  with_tool(() => {
    var job = letter_and_reply()
    job.stops[1].floors = 2
    job.stops[1].wait_minutes = 3
    job.stops[2].floors = 1
    job.stops[2].not_before = ClockTime(9, 20)

    quoted = run_job(job)
    expect_quote(quoted, "city bike", price: "18.94", pay: "13.26")
    expect stop_times(quoted) == ["09:00 to 09:04", "09:12 to 09:26", "09:32 to 09:36"]
    expect has_line(quoted, "  2 floors by stairs", "1.50")
    expect has_line(quoted, "  8 min waiting", "1.50")
  })
}

test "a drop's wait is sat out before a later pickup at that stop opens" with scenarios {
  with_tool(() => {
    quoted = run_job(letter_and_reply())
    expect_quote(quoted, "city bike", price: "37.44", pay: "26.21")
    expect stop_times(quoted) == ["09:00 to 09:04", "09:12 to 10:04", "10:10 to 10:14"]
    expect has_line(quoted, "  48 min waiting", "21.50")

    topped_up = run_job(letter_and_reply(), rates_with_minimum("24.00"))
    expect_quote(topped_up, "city bike", price: "40.83", pay: "29.60")
    expect has_line(topped_up, top_up_label, "3.39")
  })
}

test "a wait that's over before a pickup opens doesn't make the next stop late" with scenarios {
  with_tool(() => {
    for minute in [15, 10] {
      expect run_job(due_by(letter_and_reply(), ClockTime(10, minute)))
        == run_job(letter_and_reply())
    }

    tight = run_job(due_by(letter_and_reply(), ClockTime(10, 9)))
    expect_quote(tight, "bakfiets", price: "42.42", pay: "29.69")
    expect has_line(tight, "  49 min waiting", "22.00")
    expect run_job(due_by(letter_and_reply(), ClockTime(10, 8)))
      == exits(1, "no bike or trailer reaches '{cuyp}' by 10:08; the earliest is 10:09")
  })
}

test "each entry's wait follows its own not_before, in the order entered" with scenarios {
  with_tool(() => {
    var slow_drop = letter_and_reply()
    slow_drop.stops[1].wait_minutes = 60
    expect_wait_for_reply(run_job(slow_drop), until: "10:16", minutes: 60, price: "43.44")

    var slow_pickup = letter_and_reply()
    slow_pickup.stops[2].wait_minutes = 5
    expect_wait_for_reply(run_job(slow_pickup), until: "10:09", minutes: 53, price: "39.94")

    var pickup_first = letter_and_reply()
    pickup_first.stops.swap(1, 2)
    expect_wait_for_reply(run_job(pickup_first), until: "10:24", minutes: 68, price: "47.44")
  })
}

test "waiting for the first stop to open is charged" with scenarios {
  with_tool(() => {
    var job = town_letter()
    job.stops[0].not_before = ClockTime(9, 20)
    quoted = run_job(job)
    expect_quote(quoted, "city bike", price: "19.02", pay: "13.31")
    expect stop_times(quoted) == ["09:00 to 09:24", "09:32 to 09:36"]
    expect has_line(quoted, "  20 min waiting", "7.50")
  })
}

test "each stop has its own free minutes, so an added wait can lower the price" with scenarios {
  with_tool(() => {
    var job = bike_pricing.read_job(timed_job)
    job.stops[0].wait_minutes = 5
    quoted = run_job(job)
    expect_quote(quoted, "city bike + trailer", price: "19.55", pay: "13.69")
    expect stop_times(quoted)[1] == "09:20 to 09:34"
  })
}

test "the longest wait runs past midnight, and a minute more is too large" with scenarios {
  with_tool(() => {
    var job = town_letter()
    job.stops[1].wait_minutes = Int.max_value()
    expect run_job(job) == exits(1, "the job runs past midnight")

    job.stops.push(Entry { place: singel, wait_minutes: 1 })
    expect run_job(job) == exits(1, "the job's numbers are too large to work with")
  })
}

// ---- An urgency's promise ----

test "a rush takes a bike that keeps it, and the rest follows from that fare" with scenarios {
  with_tool(() => {
    var job = Job { ..delivery(letter, singel, ndsm), urgency: "rush" }
    job.discount.percent = 10
    job.stops[0].wait_minutes = 5
    job.stops.insert(1, Entry { place: cuyp })

    quoted = run_job(job)
    expect_quote(quoted, "bakfiets", price: "40.19", pay: "31.26")
    expect stop_times(quoted)[2] == "09:43 to 09:47"
    expect has_line(quoted, "Urgency", "18.22") and has_line(quoted, "Discount", "-4.47")
  })
}

test "a rush that can't be kept is refused" with scenarios {
  with_tool(() => {
    expect run_job(Job { ..timed_demo(), urgency: "rush" })
      == exits(1, "no bike or trailer reaches 'NDSM-plein 28' by 09:45; the earliest is 10:01")
  })
}

test "a rush is refused if its last stop opens after the promised time" with scenarios {
  with_tool(() => {
    expect run_job(letter_opening_at(ClockTime(14, 0))) == closed_until("14:00")
    expect run_job(letter_opening_at(ClockTime(9, 46))) == closed_until("09:46")
  })
}

test "any entry of the last stop can open too late, and the latest is named" with scenarios {
  position = each(1..=3)
  with_tool(() => {
    var job = letter_opening_at(ClockTime(10, 0))
    job.stops.push(Entry { place: singel })
    job.stops.insert(position, Entry { place: singel, not_before: ClockTime(14, 0) })
    expect run_job(job) == closed_until("14:00")
  })
}

test "a stop may open on the promised minute, or later if there's no promise" with scenarios {
  with_tool(() => {
    rush = run_job(letter_opening_at(ClockTime(9, 45)))
    expect_quote(rush, "city bike", price: "43.28", pay: "30.30")
    expect stop_times(rush)[1] == "09:12 to 09:49" and has_line(rush, "Urgency", "17.76")

    express = run_job(letter_opening_at(ClockTime(9, 46), "express"))
    expect_quote(express, "city bike", price: "32.53", pay: "22.77")
  })
}

test "entered waits may run past a rush's promise" with scenarios {
  with_tool(() => {
    var job = letter_opening_at(ClockTime(9, 45))
    job.stops.insert(1, Entry { place: singel, wait_minutes: 60 })
    expect stop_times(run_job(job))[1] == "09:12 to 10:16"
  })
}

test "a promise that ends after midnight allows any opening" with scenarios {
  within_minutes = each(45, Int.max_value())
  with_tool(() => {
    job = Job { ..letter_opening_at(ClockTime(23, 50)), start: ClockTime(23, 30) }
    rates = timed_rates.replace(`"within_minutes": 45`, "\"within_minutes\": {within_minutes}")
    expect stop_times(run_job(job, rates))[1] == "23:42 to 23:54"
  })
}

test "a rush whose first stop opens too late is refused as late" with scenarios {
  with_tool(() => {
    var job = Job { ..town_letter(), urgency: "rush" }
    job.stops[0].not_before = ClockTime(10, 0)
    expect run_job(job)
      == exits(1, "no bike or trailer reaches 'Singel 600' by 09:45; the earliest is 10:11")
  })
}

// ---- The hourly minimum ----

test "a share that's below the hourly minimum is topped up, to a whole cent" with scenarios {
  (minimum, top_up, price, pay) = each(
    ("24.00", "3.49", "19.65", "14.80"),
    ("20.00", "1.03", "17.19", "12.34"),
    ("18.35", "0.01", "16.17", "11.32"),
  )

  with_tool(() => {
    quoted = run_job(ferry_letter(), rates_with_minimum(minimum))
    expect_quote(quoted, "city bike", price, pay)
    expect has_line(quoted, top_up_label, top_up)
    expect has_line(quoted, "Left for the cooperative", "4.85")
  })
}

test "there's no top-up if the share is enough, or with no minimum or no start" with scenarios {
  (job, minimum, price, pay) = each(
    (town_letter(), "24.00", "11.52", "8.06"),
    (ferry_letter(), "18.34", "16.16", "11.31"),
    (ferry_letter(), "0", "16.16", "11.31"),
    (ferry_letter(), "null", "16.16", "11.31"),
    (untimed(ferry_letter()), "24.00", "16.16", "11.31"),
    (untimed(ferry_letter()), "92233720368547758.07", "16.16", "11.31"),
  )

  with_tool(() => {
    quoted = run_job(job, rates_with_minimum(minimum))
    expect_quote(quoted, "city bike", price, pay)
    expect not quoted.stdout.contains(top_up_label)
  })
}

test "no urgency is charged on a top-up, and a discount comes off it too" with scenarios {
  with_tool(() => {
    var job = Job { ..ferry_letter(), urgency: "express" }
    express = run_job(job, rates_with_minimum("24.00"))
    expect_quote(express, "city bike", price: "20.86", pay: "14.80")
    expect has_line(express, "Urgency", "4.04") and has_line(express, top_up_label, "0.66")

    job.discount.percent = 10
    discounted = run_job(job, rates_with_minimum("24.00"))
    expect_quote(discounted, "city bike", price: "18.77", pay: "14.80")
    expect has_line(discounted, "Discount", "-2.09")
    expect has_line(discounted, "Left for the cooperative", "3.97")
  })
}

test "the minimum covers the minutes that the rider waits" with scenarios {
  with_tool(() => {
    quoted = run_job(bike_pricing.read_job(timed_job), rates_with_minimum("30.00"))
    expect_quote(quoted, "city bike + trailer", price: "23.61", pay: "17.00")
    expect has_line(quoted, top_up_label, "1.56")
  })
}

// The city bike takes 37 minutes for 16.16, and the bakfiets takes 33 for 21.38. They tie at 26.80.
test "a faster bike is chosen if it saves more in top-up than its ride adds" with scenarios {
  (minimum, vehicle, price, pay) = each(
    ("26.80", "city bike", "21.38", "16.53"),
    ("26.81", "bakfiets", "21.38", "14.97"),
    ("30.00", "bakfiets", "22.91", "16.50"),
  )

  with_tool(() => {
    var job = ferry_letter()
    expect_quote(run_job(job, rates_with_minimum(minimum)), vehicle, price, pay)

    // Every vehicle is then free, which mustn't change the choice or the pay.
    job.discount.percent = 100
    expect_quote(run_job(job, rates_with_minimum(minimum)), vehicle, "0.00", pay)
  })
}

test "a minimum may be written in any form, and is paid though the job is free" with scenarios {
  rates = rates_with_minimum(each("24", "24.000", `"24.00"`))
  with_tool(() => {
    var job = ferry_letter()
    quoted = run_job(job, rates)
    expect_quote(quoted, "city bike", price: "19.65", pay: "14.80")
    expect has_line(quoted, top_up_label, "3.49")

    job.discount.euros = 50
    free = run_job(job, rates)
    expect_quote(free, "city bike", price: "0.00", pay: "14.80")
    expect has_line(free, "Discount", "-19.65")
    expect has_line(free, "Left for the cooperative", "-14.80")
  })
}

// Without the urgency, this minimum sends the letter by bakfiets, which arrives at 09:29.
test "an urgency that promises no time may go by a slower bike" with scenarios {
  with_tool(() => {
    quoted = run_job(Job { ..ferry_letter(), urgency: "express" }, rates_with_minimum("30.00"))
    expect_quote(quoted, "city bike", price: "24.56", pay: "18.50")
    expect stop_times(quoted)[1] == "09:33 to 09:37"
    expect has_line(quoted, "Urgency", "4.04") and has_line(quoted, top_up_label, "4.36")
  })
}

// ---- Printing ----

test "a top-up is printed between the urgency and the discount" with scenarios {
  with_tool(() => {
    quoted = run_job(timed_demo(), rates_with_minimum("30.00"))
    expect_quote(quoted, "bakfiets", price: "43.44", pay: "34.00")
    words = quoted.stdout.words().list().join(" ")
    expect words.contains("Urgency 9.51 {top_up_label} 0.71 Discount -4.83")
  })
}

test "a place's name can't add a line to the quote" with scenarios {
  with_tool(() => {
    honest = run_text(`{"parcels": {}, "stops": [{"place": "Dam"}]}`, untimed_rates)
    forged =
      run_text(`{"parcels": {}, "stops": [{"place": "Dam\nDiscount\u001b[2J"}]}`, untimed_rates)
    expect forged.exit_code == 0 and not forged.stdout.contains("\u{1b}")
    expect forged.stdout.lines().size == honest.stdout.lines().size
  })
}

test "a name can't send control characters to the terminal" with scenarios {
  with_tool(() => {
    refusal = run_edited_demo("express", `\u001b[2J`)
    expect refusal.exit_code == 1 and not refusal.stderr.contains("\u{1b}")
  })
}

test "one long name doesn't make the quote many times larger than the job" with scenarios {
  with_tool(() => {
    long = "x".repeat(2000)
    distances = "from,to,km,ferries\n{long},A,1,0\nA,B,1,0\n"
    shuttles = `, {"place": "A"}, {"place": "B"}`.repeat(20)
    job = `{"parcels": {}, "stops": [{"place": "` + long + `"}` + shuttles + "]}"
    quoted = run_text(job, untimed_rates, distances)
    expect quoted.exit_code == 0 and quoted.stdout.contains(long)
    expect quoted.stdout.size < 3 * job.size
  })
}

test "amounts are lined up with a stop whose words are 80 bytes, but not 81" with scenarios {
  with_tool(() => {
    expect line_lengths(run_job(untimed_entry_at("x".repeat(72)))) == [86, 86, 0, 86, 86, 86]
    expect line_lengths(run_job(untimed_entry_at("x".repeat(73)))) == [45, 87, 0, 45, 45, 45]
  })
}

test "a line break in a name is printed as U+FFFD" with scenarios {
  with_tool(() => {
    expect has_line(run_job(untimed_entry_at("Dam\nNoord")), "Stop at Dam\u{fffd}Noord", "2.50")
  })
}
