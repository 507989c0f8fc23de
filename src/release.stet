// Decides whether a phrase may go on a receipt. Neither the C module nor the grammar is trusted, so
// every phrase is read back first.
import ./amount { Amount, Natural, figures }
import ./grammar { Grammar }
import ./reader { means_only, read_back }
import ./vocabulary { letters_of }
import ./writer

pub type Released {
  pub readonly grammar: read Grammar,
  pub readonly amount: Amount,
  pub readonly phrase: Text,
}
  // A released phrase reads back as its own amount, and as no other.
  claim read_back(@grammar, @phrase) == :exactly(@amount)
  claim means_only(@grammar, letters_of(@phrase), @amount)

pub type Withheld =
  | missing_word(key: Text)
  | missing_rule(form: Text, number: Natural)
  | ambiguous(other: Amount)
  | misread(Amount)
  | unreadable

pub fn release(grammar: Grammar, amount: Amount) -> Released {
  claim if succeeds {
    result.amount == amount and identical(result.grammar, grammar)
  }

  // The phrase is the one that this grammar wrote. There's no second try in another language.
  claim before writer.draft(used, total) { identical(used, grammar) and total == amount }
  claim writer.draft.calls.size == 1
  claim if succeeds {
    any writer.draft(_, _) returned written { written == result.phrase }
  }

  // A phrase that's complete and reads back is never withheld.
  claim every writer.draft(_, _) returned written {
    if read_back(grammar, written) == :exactly(amount) { succeeds }
  }

  claim every writer.draft(_, _) returned written {
    if means_only(grammar, letters_of(written), amount) { succeeds }
  }

  phrase = writer.draft(grammar, amount) catch e {
    fail match e {
      vocabulary.MissingWord(word) => Withheld.missing_word(word.key)
      writer.MissingRule(rule) => Withheld.missing_rule(rule.form, rule.number)
    }
  }

  match read_back(grammar, phrase) {
    :exactly(found) if found == amount => Released { grammar, amount, phrase }
    :exactly(found) => fail Withheld.misread(found)
    :ambiguous(first, second) =>
      fail Withheld.ambiguous(if first == amount { second } else { first })
    :no_amount => fail Withheld.unreadable
  }
}

// Two different amounts never have the same released wording in one language, even if case, spacing
// and encoding are ignored.
pub proof fn wordings_differ(a: Released, b: Released) {
  require identical(a.grammar, b.grammar), a.amount != b.amount

  claim a.phrase != b.phrase
  claim letters_of(a.phrase) != letters_of(b.phrase)
}

// This leaves out the phrase, so that nobody copies it onto a receipt.
pub fn Withheld.reason(self) -> Text {
  match self {
    :missing_word(key) => "the word for {key} is missing"
    :missing_rule(form, number) => "[{form}] has no rule for {number}"
    :ambiguous(other) => "its wording could also mean {figures(other)}"
    :misread(found) => "its wording reads back as {figures(found)}"
    :unreadable => "its wording doesn't read back"
  }
}
