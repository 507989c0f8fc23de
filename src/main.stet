// The command line. It exits with 1 if it has something to object to in an amount or a phrase, and
// with 2 if it couldn't use its arguments, its grammar, its input or its output.
import cli
import io
import system
import ./amount { figures }
import ./grammar { Grammar }
import ./grammar_file
import ./reader
import ./release { Released }
import ./reports { Report }

// Spells out rupee amounts by a language's grammar, and reads each phrase back to check it.
type Command =
  // spell out the amounts, or else each line of standard input
  | spell(grammar: cli.File, amounts: List<Text>)
  // print the amount that a phrase means
  | read(grammar: cli.File, phrase: Text)
  // list a grammar's missing and ambiguous wording
  | check(grammar: cli.File)
  // show where the wording differs from the old C module's, at the grouping boundaries
  | compare(grammar: cli.File)

Command is cli.Cli

type Unusable { message: Text }

fn main() -> u8 {
  command = cli.read<Command>("rupee-words") catch e { return cli.report(e) }
  is_clean = run(command) catch e {
    complain(e.message)
    return 2
  }

  // The runtime only reports lost output after an exit code of 0, and 1 must not hide it.
  if Stdout.flush() is :failed(_) {
    complain("some output couldn't be written")
    return 2
  }

  if is_clean { 0 } else { 1 }
}

fn run(command: Command) -> Bool {
  match command {
    :spell(file, amounts) => spell_all(load(file), amounts)
    :read(file, phrase) => read_phrase(load(file), phrase)
    :check(file) => print_report(reports.check(load(file)))
    :compare(file) => print_report(reports.compare(load(file)))
  }
}

fn complain(message: Str) { Log.line("rupee-words: {system.unquoted_line(message)}") }

fn load(file: cli.File) -> Grammar {
  text = io.read_text(file.path()) catch e { fail Unusable { message: e.unquoted() } }
  grammar_file.parse(text) catch e {
    place = if e.line is some(line) { "{file.text()}:{line}" } else { "{file.text()}" }
    fail Unusable { message: "{place}: {e.message}" }
  }
}

// Returns whether every amount was released. One that isn't doesn't stop the others.
fn spell_all(grammar: Grammar, amounts: [Text]) -> Bool {
  // Nothing is printed but a released phrase, beside its amount.
  claim before Console.print(line) {
    any release.release(_, _) returned released { line == receipt_line(released) }
  }

  var is_clean = true
  for text in amounts {
    if not spell(grammar, text) { is_clean = false }
  }

  if amounts.is_empty() {
    io.each_stdin_line(line => {
      if not spell(grammar, line.utf8_lossy()) { is_clean = false }
    }) catch e {
      fail Unusable { message: e.unquoted() }
    }
  }

  is_clean
}

fn spell(grammar: Grammar, text: Str) -> Bool {
  total = amount.from_figures(text.trim()) catch e {
    complain("\"{text}\" isn't an amount: {e.message}")
    return false
  }

  released = release.release(grammar, total) catch e {
    complain("{figures(total)} is withheld: {e.reason()}")
    return false
  }

  Console.print(receipt_line(released))
  true
}

// The figures come first, so that a withheld line can't shift phrases onto the wrong amounts.
fn receipt_line(released: Released) -> Text { "{figures(released.amount)}\t{released.phrase}" }

fn read_phrase(grammar: Grammar, phrase: Str) -> Bool {
  reading = reader.read_back(grammar, phrase)
  match reading {
    :exactly(total) => Console.print(figures(total))
    :ambiguous(a, b) => complain("the phrase could mean {figures(a)} or {figures(b)}")
    :no_amount => complain("the phrase isn't an amount in this grammar")
  }

  reading is :exactly(_)
}

fn print_report(report: Report) -> Bool {
  for finding in report.findings { Console.print(finding) }
  Console.print(report.summary)
  report.findings.is_empty()
}
