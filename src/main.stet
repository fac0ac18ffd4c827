// crows [--day N] [--hawk N]
// crows --say TEXT --want TEXT [--nets A,B,C] [--hawk N]
// crows check [--crows N]
import cli
import io
import screen_io { ScreenIo }
import system
import terminal
import extra/term_ui as ui
import ./calendar { Today }
import ./controls
import ./days
import ./game { Game }
import ./own_day
import ./survey

// Crows on the Shutter Telegraph. With no command, it plays the game.
data Options {
  day: DayNumber?,     // the day to start on, if not the first
  say: cli.AnyText?,   // play a day of your own, with this proclamation
  want: cli.AnyText?,  // and this forgery
  nets: Text?,         // and these nets, each bare, left, middle, right or bottom
  hawk: days.Hawk?,    // a hawk scares off N crows a day, but leaves par
  command: Command?,
}
  where (say is none) == (want is none), "--say and --want have to be given together",
    nets is none or say is not none, "--nets needs --say and --want",
    say is none or day is none, "--say, --want and --nets can't be used with --day",
    say is none or command is none, "--say, --want and --nets can't be used with check",
    hawk is none or command is none, "--hawk can't be used with check",
    day is none or command is none, "--day can't be used with check"

// No option of the game's is taken with a command, which would ignore it.
claim every options: Options {
  options.command is none
    or options == Options {
      day: none,
      say: none,
      want: none,
      nets: none,
      hawk: none,
      command: options.command,
    }
}

type DayNumber = Int where 1 <= it <= days.count

type Command =
  | check(Check)  // try every codeword against every jam

data Check {
  crows: survey.Crows = 3,  // the most crows to try on one signal
}

Options is cli.Cli {
  day as "--day N",
  say as "--say TEXT",
  want as "--want TEXT",
  nets as "--nets A,B,C",
  hawk as "--hawk N",
  command as "COMMAND"
}

Check is cli.Cli { crows as "--crows N" }

// The first column is as wide as its heading, "crows". The others fit the largest count,
// 11,076,222,976, with a space before it.
const crows_width = 5
const count_width = 15

fn print_row(crows: Str, counts: [Text]) {
  cells = counts.map(count => count.pad_start(count_width))
  Console.print("{crows.pad_start(crows_width)}{cells.join("")}")

  // The next row may take seconds, so a pipe gets this one now.
  _ = Stdout.flush()
}

// The survey is a parameter so that a test can show what becomes of a faulty one.
fn check(most_crows: survey.Crows, tally_for: pure fn(survey.Crows) -> survey.Tally) -> u8 {
  // Just the rows of up to four crows count as promises kept, and the rest are totaled apart.
  claim before print_totals(most, kept, rest) {
    most == most_crows
      and kept == range_list(0, min(most, 4) + 1).sum(crows => tally_for(crows).cases())
      and rest == range_list(5, most + 1).sum(crows => tally_for(crows).cases())
  }

  var promised = 0, others = 0
  print_row("crows", ["cases", "read right", "unreadable", "fooled"])
  for crows in 0..=most_crows {
    invariant promised == range_list(0, min(crows, 5)).sum(row => tally_for(row).cases())
    invariant others == range_list(5, crows).sum(row => tally_for(row).cases())

    tally = tally_for(crows)
    counts = [tally.cases(), tally.right, tally.unreadable, tally.fooled]
    print_row("{crows}", counts.map(count => count.with_commas()))
    if not tally.keeps_promise(crows) { return io.report(1, "crows: the decoder is faulty") }
    if crows <= survey.most_promised { promised += tally.cases() } else { others += tally.cases() }
  }

  print_totals(most_crows, promised, others)
  0
}

fn print_totals(most_crows: survey.Crows, promised: Int, others: Int) {
  kept = "The towers kept their promise in all {promised.with_commas()} cases"
  if most_crows <= survey.most_promised {
    Console.print("{kept}.")
  } else {
    Console.print("{kept} of up to four crows.")
    Console.print("Nothing is promised for the other {others.with_commas()}.")
  }
}

// How long the game has to put the terminal back after a signal such as SIGTERM.
const time_to_stop = 5s

fn first_day(options: Options) -> Today {
  (some(say), some(want)) =
    (options.say, options.want) else return :numbered((options.day else 1) - 1)
  nets = own_day.parse_nets(options.nets else "bare,bare,bare")
  :own(own_day.make(say.text(), want.text(), nets))
}

fn play(asked: Options) -> u8 {
  var playing = Game.new(first_day(asked), asked.hawk else 0) catch problem {
    return cli.report(cli.invalid("crows", system.unquoted_line(problem.message())))
  }

  (ending, received) = terminal.full_screen(time_to_stop, screen => with ScreenIo = screen.io() {
    options = ui.Options { uses_mouse: false }
    ui.run(edit playing, options, (edit draft, edit provider) => with ui.View = edit provider {
      controls.show(edit draft)
    })
  }) catch e {
    return io.report(1, "crows: can't use the terminal: {e}")
  }

  if received is some(signal) { Signals.exit_with_signal(signal) }
  if ending is :interrupted { return 130 }
  Console.print("The crows scored {playing.points()}.")
  0
}

fn main() -> u8 {
  options = cli.read<Options>("crows") catch e { return cli.report(e) }
  match options.command {
    none => play(options)
    some(:check(asked)) => check(asked.crows, crows => survey.try_every_jam(crows))
  }
}
