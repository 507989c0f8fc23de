// Words an amount by a grammar. This takes the place of the C module's fixed pattern.
import ./amount { Amount, Natural }
import ./grammar { Form, Grammar, Rule }
import ./legacy { Legacy, Split }
import ./omission
import ./patterns { Piece }
import ./vocabulary { Token, has_stray_syntax, printed_bytes }

pub data MissingRule { form: Text, number: Natural }

pub data Draft {
  usual: Text,
  shortened: Text,  // the usual phrase, less any words that were to be left out
}

// What a pattern says for this count and rest, or none if it needs a word or a rule that's missing.
spec fn wording(grammar: Grammar, pattern: [Piece], count: Natural, rest: Natural) -> [u8]? {
  decreases (max(count, rest), patterns.level(pattern), pattern.size)

  piece = pattern.last() else return some([])
  before = try wording(grammar, pattern[..pattern.size - 1], count, rest)
  match piece {
    :separator(text) => before + text.bytes
    :word(key) => before + (try grammar.words.ordinary_word(key)).text.bytes
    :counted_word(suffix) =>
      before + (try grammar.words.ordinary_word("{count}{suffix}")).text.bytes
    :slot(role, form) => {
      number = if role == :count { count } else { rest }
      rule = try grammar.forms.get(form)?.rule_for(number)
      inner = rule.pattern_for(number % rule.unit)
      before + try wording(grammar, inner, number / rule.unit, number % rule.unit)
    }
  }
}

spec fn phrase_for(grammar: Grammar, amount: Amount, parts: Split) -> [u8]? {
  rule = try grammar.amounts.rule_for(amount)
  wording(grammar, rule.pattern_for(parts.paise), parts.rupees, parts.paise)
}

pub spec fn have_same_ordinary_lines(a: Grammar, b: Grammar) -> Bool {
  (every key: Text { a.words.ordinary_word(key) == b.words.ordinary_word(key) })
    and a.amounts.rules == b.amounts.rules
    and a.forms.size == b.forms.size
    and every id in 0..a.forms.size { a.forms[id].rules == b.forms[id].rules }
}

// An also line never changes a phrase, or supplies one that's missing.
pub proof fn also_lines_are_unwritten(a: Grammar, b: Grammar, amount: Amount, parts: Split) {
  require have_same_ordinary_lines(a, b)

  claim phrase_for(a, amount, parts) == phrase_for(b, amount, parts)

  if a.amounts.rule_for(amount) is some(rule) {
    same_wording(a, b, rule.pattern_for(parts.paise), parts.rupees, parts.paise)
  }
}

// The result hasn't been read back, so it isn't fit for a receipt yet.
pub fn draft(grammar: Grammar, amount: Amount, omitted: [Text] = []) -> Draft uses Legacy.split {
  claim Legacy.split.calls.size == 1 and Legacy.split(amount) returned _

  // A missing word or rule stops the phrase, and nothing else does. No word is skipped or replaced.
  claim every Legacy.split(_) returned parts {
    if phrase_for(grammar, amount, parts) is some(phrase) {
      succeeds and result.usual.bytes == phrase
    } else {
      fails
    }
  }

  // The shortened phrase is made from the usual one's words, less the omitted ones.
  claim if succeeds {
    if omitted.is_empty() {
      result.shortened == result.usual
    } else {
      any omission.leave_out(whole, keys) returned kept {
        keys == omitted
          and assembled(grammar, whole) == result.usual.bytes
          and assembled(grammar, kept) == result.shortened.bytes
      }
    }
  }

  claim if succeeds {
    not has_stray_syntax(result.usual) and not has_stray_syntax(result.shortened)
  }

  parts = Legacy.split(amount)
  rule = needed_rule(grammar.amounts, amount)
  tokens = expand(grammar, rule, parts.rupees, parts.paise)
  usual = vocabulary.assemble(grammar.words, tokens)
  if omitted.is_empty() { return Draft { usual, shortened: usual } }
  shortened = vocabulary.assemble(grammar.words, omission.leave_out(tokens, omitted))
  Draft { usual, shortened }
}

fn needed_rule(form: Form, number: Natural) -> read Rule {
  form.rule_for(number) else fail MissingRule { form: form.name, number }
}

fn expand(grammar: Grammar, rule: Rule, count: Natural, rest: Natural) -> List<Token> {
  spec pattern = rule.pattern_for(rest)
  claim if succeeds {
    assembled(grammar, result) == wording(grammar, pattern, count, rest)
  }

  claim if fails { wording(grammar, pattern, count, rest) is none }

  var tokens = List<Token>()
  for at, piece in rule.pattern_for(rest) {
    invariant assembled(grammar, tokens) == wording(grammar, pattern[..at], count, rest)

    proof gap_stops_the_rest(grammar, pattern, at + 1, count, rest)
    match piece {
      :separator(text) => tokens.push(:separator(text))
      :word(key) => tokens.push(:key(key))
      :counted_word(suffix) => tokens.push(:key(patterns.counted_key(count, suffix)))
      :slot(role, form) => {
        number = match role {
          :count => count
          :rest => rest
        }

        inner = needed_rule(grammar.forms[form], number)
        tokens.append(expand(grammar, inner, number / inner.unit, number % inner.unit))
      }
    }
  }

  tokens
}

spec fn assembled(grammar: Grammar, tokens: [Token]) -> [u8]? {
  if any token in tokens {
    token is :key(key) and grammar.words.ordinary_word(key) is none
  } {
    return none
  }

  tokens.flat_map(token => printed_bytes(grammar.words, token))
}

proof fn gap_stops_the_rest(
  grammar: Grammar,
  pattern: [Piece],
  size: Int,
  count: Natural,
  rest: Natural,
) {
  require 0 <= size <= pattern.size
  decreases pattern.size - size

  claim if wording(grammar, pattern[..size], count, rest) is none {
    wording(grammar, pattern, count, rest) is none
  }

  if size < pattern.size { gap_stops_the_rest(grammar, pattern, size + 1, count, rest) }
}

proof fn same_wording(a: Grammar, b: Grammar, pattern: [Piece], count: Natural, rest: Natural) {
  require have_same_ordinary_lines(a, b)
  decreases (max(count, rest), patterns.level(pattern), pattern.size)

  claim wording(a, pattern, count, rest) == wording(b, pattern, count, rest)

  piece = pattern.last() else return
  same_wording(a, b, pattern[..pattern.size - 1], count, rest)
  if piece is :slot(role, form) {
    number = if role == :count { count } else { rest }
    if a.forms.get(form)?.rule_for(number) is some(rule) {
      inner = rule.pattern_for(number % rule.unit)
      same_wording(a, b, inner, number / rule.unit, number % rule.unit)
    }
  }
}
