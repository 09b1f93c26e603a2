// Writes a quote out.
import unicode
import ./doorstep_charges { DoorstepCharge }
import ./quotes { Quote }
import ./units { SignedEuros }
import ./vehicles { LegCharge }
import ./waits { full_wait }

// A label that's longer than this fills a terminal's line by itself.
const max_aligned_bytes = 80

type Row = List<Text>

// Lists the charges in the order that the rider meets them, and then the totals.
pub fn as_text(quote: Quote) -> Text {
  fare = quote.fare
  vehicle = fare.ride.vehicle
  var rows: List<Row> = [
    row("{vehicle.name}, for a peak load of {fare.peak_load}", vehicle.call_out),
  ]
  for at, charge in fare.doorsteps {
    if at > 0 { rows.append(leg_rows(fare.ride.legs[at - 1])) }
    rows.append(doorstep_rows(charge))
  }

  if fare.urgency > 0 { rows.push(row("Urgency", fare.urgency)) }
  if fare.top_up > 0 { rows.push(row("Top-up to the hourly minimum", fare.top_up)) }
  if quote.discount > 0 { rows.push(row("Discount", -quote.discount)) }
  rows.push([])
  rows.push(row("Customer's price (EUR)", quote.price))
  rows.push(row("Rider's pay", quote.rider_pay))
  rows.push(row("Left for the cooperative", quote.cooperative))
  lay_out(rows)
}

// A row with a long label is laid out by itself, or every other row would be padded to match it.
fn lay_out(rows: [Row]) -> Text {
  short_rows = rows.map(cells => if is_long(cells) { Row() } else { cells })
  var text = ""
  for at, line in in_columns(short_rows).lines() {
    text.add(if is_long(rows[at]) { in_columns([rows[at]]) } else { "{line}\n" })
  }

  text
}

fn is_long(cells: Row) -> Bool { cells.any(cell => cell.size > max_aligned_bytes) }

fn in_columns(rows: [Row]) -> Text { unicode.format_table(rows, [:left, :right]) }

fn leg_rows(charge: LegCharge) -> List<Row> {
  way = charge.leg.way
  km = way.km.text().without_trailing_zeros()
  var rows: List<Row> = [row("Ride {km} km with {charge.leg.load}", charge.distance)]
  if way.ferries > 0 {
    rows.push(row("  {way.ferries.with_noun("ferry", "ferries")}", charge.ferries))
  }

  rows
}

fn doorstep_rows(charge: DoorstepCharge) -> List<Row> {
  doorstep = charge.doorstep
  times = if charge.stay is some(stay) { ", {stay.arrival} to {stay.departure}" } else { "" }
  var rows: List<Row> = [row("Stop at {doorstep.place}{times}", charge.stop_fee)]
  if doorstep.floors > 0 {
    rows.push(row("  {doorstep.floors.with_noun("floor", "floors")} by stairs", charge.stairs))
  }

  waited = full_wait(doorstep, charge.stay)
  if waited > 0 { rows.push(row("  {waited} min waiting", charge.waiting)) }
  rows
}

fn row(label: Str, amount: SignedEuros) -> Row { [label, "{amount}"] }
