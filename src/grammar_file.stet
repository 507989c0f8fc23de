// Reads a grammar's text. A word that's missing isn't a mistake here, since it only stops the
// phrases that need it.
import unicode
import ./amount { Natural, paise_per_rupee }
import ./grammar { Form, Grammar, Rule }
import ./patterns { FormId, Mistake, Pattern, Role, Scope }
import ./spans { Span, Unit }
import ./vocabulary { Spelling, Vocabulary, Word }

pub data BadGrammar { line: Int?, message: Text }

// A line such as "lakh = लाख".
data Entry { line: Int, key: Str, value: Str }

data Section {
  line: Int,
  name: Str,
  entries: List<Entry> = [],
  also_entries: List<Entry> = [],  // the lines that begin with "also", without that word
}

pub fn parse(text: Str) -> Grammar {
  sections = split_sections(text)
  form_sections = sections.filter(section => section.name is not "words" | "amount")
  form_names: List<Text> = form_sections.map(section => "{section.name}")

  var forms = List<Form>()
  for id, section in form_sections { forms.push(parse_form(section, id, form_names)) }

  Grammar {
    words: parse_words(section_named(sections, "words")),
    amounts: parse_amounts(section_named(sections, "amount"), form_names),
    forms,
  }
}

fn bad(line: Int?, take message: Text) -> BadGrammar { BadGrammar { line, message } }

fn split_sections(text: Str) -> List<Section> {
  var sections = List<Section>()
  for index, whole_line in text.trim_prefix("\u{feff}").lines() {
    line = index + 1
    content = unicode.trim(whole_line)
    if content.is_empty() or content.starts_with("//") { continue }

    // A comment after a word would otherwise be printed on receipts.
    if content.contains("//") { fail bad(line, "a comment needs a line of its own") }

    if content.strip_prefix("[")?.strip_suffix("]") is some(name) {
      if sections.any(section => section.name == name) { fail bad(line, "[{name}] is repeated") }
      sections.push(Section { line, name })
      continue
    }

    (key, some(value)) = content.cut('=') else fail bad(line, "expected [SECTION] or KEY = VALUE")
    if sections.is_empty() { fail bad(line, "expected a section, such as [words]") }
    entry = Entry { line, key: key.trim(), value: unicode.trim(value) }
    sections[sections.size - 1].add(entry)
  }

  sections
}

// The key has been trimmed, so "also = Too" is an ordinary line whose key is "also".
fn Section.add(edit self, entry: Entry) {
  from entry

  if entry.key.strip_prefix("also ") is some(key) {
    @also_entries.push(Entry { ..entry, key: key.trim() })
  } else {
    @entries.push(entry)
  }
}

fn section_named(sections: [Section], name: Str) -> read Section {
  sections.first_where(section => section.name == name)
    else fail bad(none, "there's no [{name}] section")
}

fn parse_words(section: Section) -> Vocabulary {
  var words = Vocabulary(), keys = Set<Text>()
  for entry in section.entries {
    if not keys.add(entry.key) { fail bad(entry.line, "{entry.key} is repeated") }
    word = parse_word(entry) else continue
    words.add(Spelling { key: entry.key, word, is_printed: true })
  }

  for entry in section.also_entries {
    word = parse_word(entry) else continue
    words.add(Spelling { key: entry.key, word, is_printed: false })
  }

  words
}

fn parse_word(entry: Entry) -> Word? {
  if not patterns.is_key(entry.key) { fail bad(entry.line, "a key is made of a-z, 0-9, _ and .") }
  Word.parse(entry.value) catch reason {
    match reason {
      :placeholder => return none  // A word that hasn't been translated yet is missing.
      :stray_syntax => fail bad(entry.line, "a word can't hold # or =")
      :unprintable => fail bad(entry.line, "a word has to be visible and safe to print")
    }
  }
}

// The lines of [amount], and what each one's pattern has to say.
table AmountLine | says_rupees: Bool | says_paise: Bool {
  rupees         | true              | false
  paise          | false             | true
  both           | true              | true
}

fn AmountLine.of(entry: Entry) -> AmountLine {
  AmountLine.from_name(entry.key) else fail bad(entry.line, "expected rupees, paise or both")
}

fn AmountLine.parse(self, entry: Entry, scope: Scope) -> Pattern {
  parse_pattern(entry.value, scope, @says_rupees, @says_paise) catch e {
    fail bad(entry.line, e.message)
  }
}

fn parse_amounts(section: Section, form_names: [Text]) -> Form {
  scope = Scope { count_name: "rupees", rest_name: "paise", default_form: "number", form_names }
  var found = Map<AmountLine, Pattern>()
  for entry in section.entries {
    kind = AmountLine.of(entry)
    if found.has(kind) { fail bad(entry.line, "{entry.key} is repeated") }
    found[kind] = kind.parse(entry, scope)
  }

  incomplete = bad(section.line, "[amount] needs a line for each of rupees, paise and both")
  rupees = found.get(:rupees) else fail incomplete
  paise = found.get(:paise) else fail incomplete
  both = found.get(:both) else fail incomplete

  // A rule has two patterns, so each also line is paired with the ordinary lines.
  rules = amount_rules(rupees, paise, both)
  also_rules = section.also_entries.flat_map(entry => {
    kind = AmountLine.of(entry)
    pattern = kind.parse(entry, scope)
    match kind {
      :rupees => amount_rules(pattern, paise, both)
      :paise => amount_rules(rupees, pattern, both)
      :both => amount_rules(rupees, paise, pattern)
    }
  })

  // A line for paise, or for both, changes only one of the two rules. The other is then a copy of
  // an ordinary rule, which would add no meaning and only make reading slower.
  Form { name: "amount", rules, also_rules: also_rules.filter(rule => not rules.has(rule)) }
}

fn amount_rules(rupees: Pattern, paise: Pattern, both: Pattern) -> List<Rule> {
  unit = paise_per_rupee
  [
    Rule { numbers: Span { low: 0, high: unit - 1 }, unit, without_rest: rupees, with_rest: paise },
    Rule { numbers: Span.from(unit), unit, without_rest: rupees, with_rest: both },
  ]
}

fn parse_form(section: Section, id: FormId, form_names: [Text]) -> Form {
  scope = Scope { count_name: "count", rest_name: "rest", default_form: section.name, form_names }
  var rules = List<Rule>()
  for entry in section.entries {
    rule = parse_rule(entry, id, scope) catch e { fail bad(entry.line, e.message) }
    if rules.find_where(earlier => are_rivals(earlier, rule)) is some(at) {
      fail bad(entry.line, "this overlaps the rule on line {section.entries[at].line}")
    }

    rules.push(rule)
  }

  also_rules = section.also_entries.map(entry => {
    parse_rule(entry, id, scope) catch e { fail bad(entry.line, e.message) }
  })

  Form { name: section.name, rules, also_rules }
}

fn are_rivals(a: Rule, b: Rule) -> Bool {
  a.is_irregular() == b.is_irregular() and a.numbers.overlap(b.numbers) is not none
}

fn parse_rule(entry: Entry, form: FormId, scope: Scope) -> Rule {
  match entry.key.words().list() {
    [numbers] => parse_undivided(parse_span(numbers), entry.value, form, scope)
    [numbers, "by", unit] =>
      parse_divided(parse_span(numbers), parse_number(unit), entry.value, scope)
    else => fail Mistake("expected NUMBER, LOW..HIGH or LOW..HIGH by UNIT")
  }
}

fn parse_undivided(numbers: Span, text: Str, form: FormId, scope: Scope) -> Rule {
  pattern = parse_pattern(text, scope, needs_count: numbers.low < numbers.high, needs_rest: false)
  if patterns.says(pattern, :rest) { fail Mistake("a rule with no unit has no rest") }
  if pattern.any(piece => piece is :slot(_, other) and other >= form) {
    fail Mistake("a rule with no unit can only use a form that's above its own")
  }

  Rule { numbers, unit: 1, without_rest: pattern, with_rest: [] }
}

fn parse_divided(numbers: Span, unit: Natural, text: Str, scope: Scope) -> Rule {
  if not (2 <= unit <= numbers.low) {
    fail Mistake("the unit has to be from 2 up to the rule's lowest number")
  }

  (first, some(second)) = text.cut('|')
    else fail Mistake("a rule with a unit needs two patterns: WITHOUT REST | WITH REST")
  needs_count = numbers.low / unit < numbers.high / unit
  without_rest = parse_pattern(first, scope, needs_count, needs_rest: false)
  if patterns.says(without_rest, :rest) { fail Mistake("the first pattern has no rest to say") }
  with_rest = parse_pattern(second, scope, needs_count, needs_rest: true)
  Rule { numbers, unit, without_rest, with_rest }
}

// A pattern has to say whatever varies among its numbers, or they'd all have one wording.
fn parse_pattern(text: Str, scope: Scope, needs_count: Bool, needs_rest: Bool) -> Pattern {
  pattern = patterns.parse(text, scope)
  for (role, is_needed) in [(Role.count, needs_count), (Role.rest, needs_rest)] {
    if is_needed and not patterns.says(pattern, role) {
      fail Mistake("the pattern leaves out the {scope.name_of(role)}")
    }
  }

  pattern
}

fn parse_span(text: Str) -> Span {
  match text.cut_text("..") {
    (number, none) => Span.only(parse_number(number))
    (low, some("")) => Span.from(parse_number(low))
    (low, some(high)) =>
      Span.of(parse_number(low), parse_number(high)) else fail Mistake("{text} runs backward")
  }
}

fn parse_number(text: Str) -> Natural {
  amount.whole_number(text) catch _ {
    fail Mistake("expected a number such as 100000 or 1,00,000, and not \"{text}\"")
  }
}
