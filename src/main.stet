// The command line. It exits with 1 if it has something to object to in an amount or a phrase, and
// with 2 if it couldn't use its arguments, its grammar, its input or its output.
import cli
import io
import ./amount { figures }
import ./grammar { Grammar }
import ./grammar_file
import ./omission
import ./reader
import ./reports { Report }
import ./spell
import ./stdio { complain }

// Spells out rupee amounts by a language's grammar, and reads each phrase back to check it.
type Command =
  // spell out the amounts, or else each line of standard input
  | spell(grammar: cli.File, amounts: List<Text>, SpellOptions)
  // print the amount that a phrase means
  | read(grammar: cli.File, phrase: Text)
  // list the lines of standard input whose words don't match their figures
  | audit(grammar: cli.File)
  // list a grammar's missing and ambiguous wording
  | check(grammar: cli.File)
  // show where the wording differs from the old C module's, at each grouping boundary and word
  | compare(grammar: cli.File)

data SpellOptions {
  omit: List<Text>,  // leave out the words with these keys, such as rupees,only
}

Command is cli.Cli
SpellOptions is cli.Cli { omit as "--omit KEYS" }

type Unusable { message: Text }

fn main() -> u8 {
  // The command that's run is the one that was typed.
  claim before run(command) {
    any cli.read<Command>(_, _, _, _, _) returned typed { identical(command, typed) }
  }

  // Apart from the help, only that command prints.
  claim never uses Stdout except [run, cli.read, cli.report, Stdout.flush]

  command = cli.read<Command>("rupee-words", prints_help: false) catch e {
    return after_flushing(cli.report(e))
  }

  is_clean = run(command) catch e {
    match e {
      Unusable(problem) => complain(problem.message)
      io.Error(problem) => complain(problem.unquoted())
    }

    return 2
  }

  after_flushing(if is_clean { 0 } else { 1 })
}

// The runtime would report lost output as 101, and only after an exit code of 0.
fn after_flushing(exit_code: u8) -> u8 {
  if Stdout.flush() is :failed(_) {
    complain("some output couldn't be written")
    return 2
  }

  exit_code
}

fn run(command: Command) -> Bool {
  // The spell command spells the amounts that were given, by the grammar and without the keys that
  // were named. It prints in no other way, and no other command spells.
  claim before spell.spell_all(grammar, amounts, omitted) {
    command is :spell(named, typed, options)
      and amounts == typed
      and omitted == omission.split_keys(options.omit)
      and (every key in omitted { not key.is_empty() and grammar.words.can_print(key) })
      and any load(file) returned loaded { identical(file, named) and identical(grammar, loaded) }
  }

  claim never uses Stdout except [spell.spell_all, read_phrase, print_report]
  claim if command is :spell(_, _, _) { not read_phrase called and not print_report called }
  claim if succeeds and command is :spell(_, _, _) { spell.spell_all.calls.size == 1 }

  match command {
    :spell(file, amounts, options) => {
      grammar = load(file)
      omitted = omission.split_keys(options.omit)
      omission.check_keys(grammar.words, omitted) catch e {
        fail Unusable { message: "--omit: {e.mistakes.join("; ")}" }
      }

      spell.spell_all(grammar, amounts, omitted)
    }
    :read(file, phrase) => read_phrase(load(file), phrase)
    :audit(file) => print_report(reports.audit_input(load(file)))
    :check(file) => print_report(reports.check(load(file)))
    :compare(file) => print_report(reports.compare(load(file)))
  }
}

fn load(file: cli.File) -> Grammar {
  // The grammar comes from that file's text alone.
  claim if succeeds {
    any io.read_text(path, _) returned text {
      path == file.path() and identical(result, grammar_file.parse(text))
    }
  }

  text = io.read_text(file.path())
  grammar_file.parse(text) catch e {
    place = if e.line is some(line) { "{file.text()}:{line}" } else { "{file.text()}" }
    fail Unusable { message: "{place}: {e.message}" }
  }
}

fn read_phrase(grammar: Grammar, phrase: Str) -> Bool {
  reading = reader.read_back(grammar, phrase)
  match reading {
    :exactly(total) => Console.print(figures(total))
    :ambiguous(a, b) => complain("the phrase could mean {figures(a)} or {figures(b)}")
    :direction_mark => complain("the phrase has a mark that changes the direction of text")
    :no_amount => complain("the phrase isn't an amount in this grammar")
  }

  reading is :exactly(_)
}

fn print_report(report: Report) -> Bool {
  // A report is clean just when it prints nothing but its summary.
  claim Console.print.calls.size == report.findings.size + 1
  claim result == (Console.print.calls.size == 1)

  for finding in report.findings { Console.print(finding) }
  Console.print(report.summary)
  report.findings.is_empty()
}
