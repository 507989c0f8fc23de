// Decides whether a phrase may go on a receipt. Neither the C module nor the grammar is trusted, so
// every phrase is read back first.
import ./amount { Amount, Natural, figures }
import ./grammar { Grammar }
import ./letters { letters_of }
import ./reader { means_only, read_back }
import ./vocabulary { has_stray_syntax }
import ./writer

pub type Released {
  pub readonly grammar: read Grammar,
  pub readonly amount: Amount,
  pub readonly phrase: Text,
}
  // A released phrase can mean its own amount, and no other.
  claim means_only(@grammar, @phrase, @amount)

  // It has no # or =, whatever its grammar's file holds.
  claim not has_stray_syntax(@phrase)

pub type Withheld =
  | missing_word(key: Text)
  | missing_rule(form: Text, number: Natural)
  | ambiguous(other: Amount)
  | misread(Amount)
  | unreadable

// The phrase leaves out the words whose keys are in `omitted`.
pub fn release(grammar: Grammar, amount: Amount, omitted: [Text] = []) -> Released {
  from grammar
  claim if succeeds {
    result.amount == amount and identical(result.grammar, grammar)
  }

  // The phrase is the one that this grammar wrote. There's no second try in another language.
  claim before writer.draft(used, total, keys) {
    identical(used, grammar) and total == amount and keys == omitted
  }

  claim writer.draft.calls.size == 1
  claim if succeeds {
    any writer.draft(_, _, _) returned written { written.shortened == result.phrase }
  }

  // A phrase that's complete is released just when it means the amount alone, with and without
  // those words.
  claim every writer.draft(_, _, _) returned written {
    succeeds
      == (means_only(grammar, written.usual, amount)
        and means_only(grammar, written.shortened, amount))
  }

  draft = writer.draft(grammar, amount, omitted) catch e {
    fail match e {
      vocabulary.MissingWord(word) => Withheld.missing_word(word.key)
      writer.MissingRule(rule) => Withheld.missing_rule(rule.form, rule.number)
    }
  }

  // The stationery puts the words back, so the usual phrase has to be right too.
  usual = release_phrase(grammar, amount, draft.usual)
  if draft.shortened == draft.usual { return usual }
  release_phrase(grammar, amount, draft.shortened)
}

fn release_phrase(grammar: Grammar, amount: Amount, take phrase: Text) -> Released {
  proved require not has_stray_syntax(phrase)

  match read_back(grammar, phrase) {
    :exactly(found) if found == amount => Released { grammar, amount, phrase }
    :exactly(found) => fail Withheld.misread(found)
    :ambiguous(first, second) =>
      fail Withheld.ambiguous(if first == amount { second } else { first })
    :no_amount | :direction_mark => fail Withheld.unreadable
  }
}

// Two different amounts never have the same released wording in one language, even if case, spacing
// and encoding are ignored.
pub proof fn wordings_differ(a: Released, b: Released) {
  require identical(a.grammar, b.grammar), a.amount != b.amount

  claim letters_of(a.phrase) != letters_of(b.phrase)
}

// This leaves out the phrase, so that nobody copies it onto a receipt.
pub fn Withheld.reason(self) -> Text {
  match self {
    :missing_word(key) => "the word for {key} is missing"
    :missing_rule(form, number) => "[{form}] has no rule for {number}"
    :ambiguous(other) => "its wording could also mean {figures(other)}"
    :misread(found) => "its wording reads back as {figures(found)}"
    :unreadable => "its wording doesn't read back"
  }
}
