// The command that drives the library. It's the only module that reads files or prints.
import bike_pricing
import cli
import io
import system

// Prices a cargo bike job, for the customer and for the rider.
data Options {
  job: cli.File?,       // the stops and parcels, in JSON (standard input if left out)
  rates: cli.File,      // the vehicles and charges, in JSON
  distances: cli.File,  // the distance table, in CSV
}

Options is cli.Cli { job as "JOB" }

type Failure = refused(Text) | bad_input(Text) | output_lost(Text)

// Reads standard input if there's no file.
fn read_input<T: Owned, E: Shown>(what: Str, file: cli.File?, parse: fn(Str) -> T fails E) -> T {
  bytes = io.reader_or_stdin(file?.path()).read_all() catch e {
    fail Failure.bad_input("{what}: {e}")
  }

  text = bytes.utf8() else fail Failure.bad_input("{what}: the text isn't UTF-8")
  parse(text) catch e { fail Failure.bad_input("{what}: {e}") }
}

fn run(options: Options) {
  rates = read_input("rates", options.rates, bike_pricing.read_rates)
  distance_table = read_input("distances", options.distances, bike_pricing.read_distances)
  job = read_input("job", options.job, bike_pricing.read_job)
  quote = bike_pricing.quote(job, distance_table, rates) catch e { fail Failure.refused("{e}") }
  output = bike_pricing.as_text(quote)
  io.with_stdout(print => print(output)) catch e {
    fail Failure.output_lost("the output is incomplete: {e}")
  }
}

fn report_error(exit_code: u8, message: Str) -> u8 {
  io.report(exit_code, "bike-quote: {system.unquoted_line(message)}")
}

fn main() -> u8 {
  options = cli.read<Options>("bike-quote") catch e { return cli.report(e) }
  run(options) catch failure {
    return match failure {
      :refused(message) => report_error(1, message)
      :bad_input(message) => report_error(2, message)
      :output_lost(message) => report_error(3, message)
    }
  }

  0
}
