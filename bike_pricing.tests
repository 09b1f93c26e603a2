// These tests call the library as another project would, without the command.
const demo_job: Str = embed "demo/job.json"
const demo_rates: Str = embed "demo/rates.json"
const demo_distances: Str = embed "demo/distances.csv"
const demo_quote: Str = embed "demo/quote.txt"

test "a name of any length keeps the quote's words, and its other lines short" (length: u8) {
  name = each("Singel 600", "NDSM-plein 28", "bakfiets")
  longer = name + "x".repeat(length)
  printed = as_text(
    quote(
      read_job(demo_job.replace(name, longer)),
      read_distances(demo_distances.replace(name, longer)),
      read_rates(demo_rates.replace(name, longer)),
    )
  )

  expected = demo_quote.replace(name, longer)
  expect printed.lines().map(line => line.words().list())
    == expected.lines().map(line => line.words().list())
  expect printed.lines().all(line => line.size <= 100 or line.contains(longer))
}

// Changes one byte of a valid input, or cuts the input off there.
test "damaged input never panics" (which: u8, position: u16, new_byte: u8?) {
  var texts: List<Text> = [demo_job, demo_distances, demo_rates]
  var damaged = copy texts[which % 3].bytes
  at = Int(position) % damaged.size
  if new_byte is some(byte) { damaged[at] = byte } else { damaged.truncate(at) }
  texts[which % 3] = damaged.utf8_lossy()

  priced = quote(read_job(texts[0]), read_distances(texts[1]), read_rates(texts[2])) catch _ {
    return
  }

  expect as_text(priced).contains("{priced.price}")
}
