// The spell command, which is the only one that prints phrases for receipts.
import io
import ./amount { figures }
import ./audit
import ./grammar { Grammar }
import ./release { Released }
import ./stdio { complain }

// Returns whether every amount was released. One that isn't doesn't stop the others.
pub fn spell_all(grammar: Grammar, amounts: [Text], omitted: [Text]) -> Bool {
  // Each amount is spelled once and in order, by this grammar and keys. Nothing else is printed.
  claim never uses Stdout except [spell_one]
  claim before spell_one(used, _, keys) { identical(used, grammar) and keys == omitted }
  claim before spell_one(_, text, _) {
    if amounts.is_empty() {
      last io.Reader.read_line returned some(line)
        and text == line.utf8_lossy()
        and io.Reader.read_line.calls.size == spell_one.calls.size + 1
    } else {
      amounts.get(spell_one.calls.size) == text
    }
  }

  // None is left out, unless standard input can't be read.
  claim if succeeds {
    if amounts.is_empty() {
      last io.Reader.read_line returned none
        and io.Reader.read_line.calls.size == spell_one.calls.size + 1
    } else {
      spell_one.calls.size == amounts.size
    }
  }

  claim if fails { io.Reader.read_line failed _ }
  claim if succeeds { result == (not spell_one returned false) }

  var is_clean = true
  for text in amounts {
    if not spell_one(grammar, text, omitted) { is_clean = false }
  }

  if amounts.is_empty() {
    stdio.for_each_line(line => {
      if not spell_one(grammar, line, omitted) { is_clean = false }
    })
  }

  is_clean
}

fn spell_one(grammar: Grammar, text: Str, omitted: [Text]) -> Bool {
  spec typed = amount.paise_in(text.trim())

  // Nothing is printed but the typed amount, and the phrase that this grammar released for it.
  claim never uses Stdout except [Console.print]
  claim before release.release(used, total, keys) {
    identical(used, grammar) and typed == total and keys == omitted
  }

  claim before Console.print(line) {
    any release.release(_, _, _) returned released {
      identical(released.grammar, grammar)
        and typed == released.amount
        and line == "{figures(released.amount)}\t{released.phrase}"
    }
  }

  // Any amount that fits is tried, and a phrase that's released is printed, once.
  claim if typed is some(paise) and paise < 1 << 63 { release.release called }
  claim result == (release.release returned _)
  claim Console.print.calls.size == Int(result)

  total = amount.from_figures(text.trim()) catch e {
    complain("\"{text}\" isn't an amount: {e.message}")
    return false
  }

  released = release.release(grammar, total, omitted) catch e {
    complain("{figures(total)} is withheld: {e.reason()}")
    return false
  }

  Console.print(receipt_line(released))
  true
}

// The figures come first, so that a withheld line can't shift phrases onto the wrong amounts.
fn receipt_line(released: Released) -> Text {
  claim audit.passes(released.grammar, result)

  "{figures(released.amount)}\t{released.phrase}"
}
