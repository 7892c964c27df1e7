// A small command that drives the library: it reads a market as JSON and prints its settlement.
import cli
import io
import json
import system
import ./market { Market }
import ./report { report }
import ./settlement { settle }

// Settles a day's secondhand listings among buyers' standing requests.
data Options {
  file: cli.File?,          // the day's market as JSON, or else standard input
  withdraw: List<Text>,     // after settling, withdraw each copy in turn and recheck its parcel
  print: Output = :report,  // what to print
}

type Output = report | json | leftovers

Options is cli.Cli {
  file as "FILE", withdraw as "--withdraw LISTING", print as "--print"
}

fn run(options: Options, input: [u8]) -> Text {
  // Strict decoding keeps a misspelled `spent` from giving a buyer their whole budget again.
  var settlement = settle(json.decode_strict<Market>(input))

  // One at a time, so that a run with a further withdrawal keeps to what the last run printed.
  for id in options.withdraw { settlement.withdraw([id]) }
  match options.print {
    :report => report(settlement.outcome(), settlement.date())
    :json => json.pretty(json.encode(settlement.outcome())) + "\n"
    :leftovers => json.pretty(json.encode(settlement.leftovers())) + "\n"
  }
}

fn complain(exit_code: u8, message: Str) -> u8 {
  io.report(exit_code, "wantlists: {system.unquoted_line(message)}")
}

fn main() -> u8 {
  options = cli.read<Options>("wantlists") catch e { return cli.report(e) }
  input = io.reader_or_stdin(options.file?.path()).read_all() catch e { return complain(2, "{e}") }
  output = run(options, input) catch e { return complain(1, "{e}") }
  io.with_stdout(add => add(output)) catch e { return complain(3, "the output is incomplete: {e}") }

  0
}
