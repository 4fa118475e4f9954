// safe-to-wipe SHOOT [CARD...] [--copies N]
//
// Exits with 0 if every card is safe to wipe, 1 if one isn't, 2 if the input can't be used, and 3
// if the verdicts couldn't be printed.
import cli
import io
import system
import ./answers
import ./folder
import ./names { Name }
import ./sheets { BadInput }
import ./shoot { Shoot }
import ./tallies { Needed }

claim never uses files except [files.read]
claim never uses Stdout except [io.write_stdout, cli.read, cli.report]

// Says which camera cards are safe to wipe.
data Options {
  shoot: cli.File,     // a folder with cards/, reports/, backups/ and devices.csv
  cards: List<Text>,   // the cards to judge, if not all of them
  copies: Needed = 2,  // how many devices must have each file
}

Options is cli.Cli { shoot as "SHOOT", cards as "CARD", copies as "-c --copies N" }

fn load(path: Path) -> Shoot {
  claim if succeeds {
    io.read never failed and io.read_text never failed and io.walk never failed
  }

  shoot.read_shoot(folder.read_paperwork(path), Clock.now())
}

fn report_error(exit_code: u8, message: Str) -> u8 {
  io.report(exit_code, "safe-to-wipe: {system.unquoted_line(message)}")
}

fn main() -> u8 {
  claim cli.report called or any cli.read<Options>(_, _, _, _, _) returned options {
    any run(given) returned code { identical(given, options) and code == result }
  }

  options = cli.read<Options>("safe-to-wipe") catch e { return cli.report(e) }
  run(options)
}

fn run(options: Options) -> u8 {
  // Nothing is printed unless all of the input was understood.
  claim before io.write_stdout(_) { load returned _ }

  // The answer is about the shoot, the cards and the number of copies that were asked for.
  claim before answers.answer(judged, chosen, needed) {
    needed == options.copies
      and not chosen.is_empty()
      and (any load(_) returned loaded { identical(loaded, judged) })
      and chosen == judged.chosen_cards(options.cards.map(card => Name(card)))
  }

  // What's printed, and the exit code, are that answer's.
  claim answers.answer.calls.size <= 1
  claim before io.write_stdout(text) {
    any answers.answer(_, _, _) returned given { text == given.text().bytes }
  }

  claim (result == 0)
    == (io.write_stdout returned _ and any answers.answer(_, _, _) returned given { given.is_safe })

  known = load(options.shoot.path()) catch e {
    return match e {
      io.Error(error) => report_error(2, error.unquoted())
      BadInput(bad) => report_error(2, "{bad.line.text()}: {bad.message}")
    }
  }

  cards = known.chosen_cards(options.cards.map(card => Name(card)))
  if cards.is_empty() { return report_error(2, "there are no cards to judge") }

  answer = answers.answer(known, cards, options.copies)
  io.write_stdout(answer.text()) catch e {
    return report_error(3, "the output is incomplete: {e.unquoted()}")
  }

  if answer.is_safe { 0 } else { 1 }
}
