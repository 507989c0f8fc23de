// Words an amount by a grammar. This takes the place of the C module's fixed pattern.
import ./amount { Amount, Natural }
import ./grammar { Form, Grammar, Rule }
import ./legacy { Legacy }
import ./patterns
import ./vocabulary { Token }

pub data MissingRule { form: Text, number: Natural }

// The result hasn't been read back, so it isn't fit for a receipt yet.
pub fn draft(grammar: Grammar, amount: Amount) -> Text uses Legacy.split {
  parts = Legacy.split(amount)
  rule = needed_rule(grammar.amounts, amount)
  vocabulary.assemble(grammar.words, expand(grammar, rule, parts.rupees, parts.paise))
}

fn needed_rule(form: Form, number: Natural) -> read Rule {
  form.rule_for(number) else fail MissingRule { form: form.name, number }
}

fn expand(grammar: Grammar, rule: Rule, count: Natural, rest: Natural) -> List<Token> {
  var tokens = List<Token>()
  for piece in rule.pattern_for(rest) {
    match piece {
      :separator(text) => tokens.push(:separator(text))
      :word(key) => tokens.push(:key(key))
      :counted_word(suffix) => tokens.push(:key(patterns.counted_key(count, suffix)))
      :slot(role, form) => {
        number = match role {
          :count => count
          :rest => rest
        }

        inner = needed_rule(grammar.forms[form], number)
        tokens.append(expand(grammar, inner, number / inner.unit, number % inner.unit))
      }
    }
  }

  tokens
}
