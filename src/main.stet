// vocab mark DECK CARD ANSWER...
// vocab remark DECK ATTEMPTS
//
// Marks typed vocabulary answers, and tells thumb slips from real mistakes.
import cli
import io
import system
import ./deck { Deck }
import ./forms { Forms }
import ./history { Attempt }
import ./keyboard { Keyboard }
import ./marking
import ./old_check
import ./progress { Streak }
import ./report
import ./wording

// Marks typed vocabulary answers, and tells thumb slips from real mistakes.
data Options {
  keyboard: Keyboard = :qwerty,  // the layout that the answers were typed on
  forms: cli.File?,              // a list of endings and words that mustn't be mixed up
  command: Command,
}

type Command =
  | mark(deck: cli.File, card: Text, answer: List<Text>)  // mark one answer
  | remark(deck: cli.File, attempts: cli.File, Remark)    // compare old marks with new ones

data Remark {
  streak: Streak = 3,  // a card is learned if its last N attempts passed
}

Options is cli.Cli {
  keyboard as "-k --keyboard", forms as "--forms FILE", command as "COMMAND"
}

Remark is cli.Cli { streak as "--streak N" }

const wrong_answer: u8 = 1
const bad_input: u8 = 2
const lost_output: u8 = 3

type BadInput { message: Text }

data Outcome { output: Text, exit_code: u8 = 0 }

fn read_text(file: cli.File) -> Text {
  io.read_text(file.path()) catch e { fail BadInput { message: e.unquoted() } }
}

fn read_forms(file: cli.File) -> Forms {
  text = read_text(file)
  forms.read(text) catch e { fail BadInput { message: "{file}: {e}" } }
}

fn read_deck(file: cli.File, forms_file: cli.File?) -> Deck {
  // The list that was given is the one that the deck is marked by.
  claim if succeeds and forms_file is not none {
    last forms.read returned given and identical(result.forms, given)
  }

  text = read_text(file)
  listed = if forms_file is some(given) { read_forms(given) } else { Forms() }
  deck.read(text, listed) catch e { fail BadInput { message: "{file}: {e}" } }
}

fn read_attempts(file: cli.File) -> List<Attempt> {
  text = read_text(file)
  history.read(text) catch e { fail BadInput { message: "{file}: {e}" } }
}

fn mark_answer(file: cli.File, id: Str, typed: Str, options: Options) -> Outcome {
  cards = read_deck(file, options.forms)
  card = cards.cards.get(id) else fail BadInput { message: "{file}: no card has the id {id}" }
  mark = marking.mark(cards, card.answer, options.keyboard, old_check.words(typed))
  Outcome {
    output: wording.feedback(mark),
    exit_code: if mark.verdict.passes() { 0 } else { wrong_answer },
  }
}

fn run(options: Options) -> Outcome {
  // All that was read is marked again, with the learner's keyboard, and all of it is reported on.
  claim before history.remark(given_deck, keyboard, given_attempts) {
    keyboard == options.keyboard
      and (last read_deck returned read and identical(read, given_deck))
      and (last history.read returned saved and saved == given_attempts)
  }

  claim before report.comparison(_, given_history, streak, has_forms) {
    options.command is :remark(_, _, chosen)
      and streak == chosen.streak
      and has_forms == (options.forms is not none)
      and last history.remark returned marked
      and marked == given_history
  }

  match options.command {
    :mark(file, id, words) => mark_answer(file, id, words.join(" "), options)
    :remark(deck_file, attempts_file, remark) => {
      cards = read_deck(deck_file, options.forms)
      remarked = history.remark(cards, options.keyboard, read_attempts(attempts_file))
      has_forms = options.forms is not none
      Outcome { output: report.comparison(cards, remarked, remark.streak, has_forms) }
    }
  }
}

fn main() -> u8 {
  options = cli.read<Options>("vocab") catch e { return cli.report(e) }
  outcome = run(options) catch e {
    return io.report(bad_input, "vocab: {system.unquoted_line(e.message)}")
  }

  io.write_stdout(outcome.output) catch e {
    return io.report(lost_output, "vocab: the output is incomplete: {e}")
  }

  outcome.exit_code
}
