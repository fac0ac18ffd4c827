// crows check [--crows N]
import cli
import io
import ./survey

// Crows on the Shutter Telegraph.
data Options { command: Command }

type Command =
  | check(Check)  // try every codeword against every jam

data Check {
  crows: survey.Crows = 3,  // the most crows to try on one signal
}

Options is cli.Cli { command as "COMMAND" }
Check is cli.Cli { crows as "--crows N" }

fn print_row(cells: [Text]) {
  Console.print(cells.map(cell => cell.pad_start(15)).join("").trim_prefix(" ".repeat(10)))
  _ = Stdout.flush()
}

fn check(most_crows: survey.Crows) -> u8 {
  var cases = 0
  print_row(["crows", "cases", "read right", "unreadable", "fooled"])
  for crows in 0..=most_crows {
    tally = survey.try_every_jam(crows)
    counts = [crows, tally.cases(), tally.right, tally.unreadable, tally.fooled]
    print_row(counts.map(count => count.with_commas()))
    if not tally.keeps_promise(crows) { return io.report(1, "crows: the decoder is faulty") }
    cases += tally.cases()
  }

  Console.print("The towers kept their promise in all {cases.with_commas()} cases.")
  0
}

fn main() -> u8 {
  options = cli.read<Options>("crows") catch e { return cli.report(e) }
  match options.command {
    :check(asked) => check(asked.crows)
  }
}
