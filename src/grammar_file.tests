import ./samples { english, english_text, english_with }

test "a grammar has words, and a rule for each number" {
  language = english()
  expect language.words.printed("lakh")?.text == "Lakh"
  expect language.forms[0].rule_for(99_999)?.unit == 1_000
  expect language.forms[0].rule_for(100_000)?.unit == 100_000
}

test "a file from Windows is the same grammar" {
  expect parse("\u{feff}" + english_text.replace("\n", "\r\n")) == english()
}

test "a word that's left blank is missing" {
  expect not english_with([("lakh = Lakh", "lakh =")]).words.can_print("lakh")
}

// Every command works from the parsed grammar alone, so none can tell the two apart.
test "any run of question marks, straight quotes and spaces is the same as a blank" {
  parts = ["", "?", `"`, "'", " ", "\t", "\u{a0}"]
  text = "{each(parts)}{each(parts)}{each(parts)}"
  (line, key) = each(("\nlakh = Lakh\n", "lakh"), ("\nalso lakh = Lac\n", "also lakh"))
  expect english_with([(line, "\n{key} = {text}\n")]) == english_with([(line, "\n{key} =\n")])
}

test "anything else is still a word, as it stands" {
  text = each(
    "₹",
    "&",
    "/-",
    "TODO",
    "Lakh?",
    "Lakh ?",
    `"Lakh"`,
    "l'un",
    "“”",
    "？",
    "?!",
    "?-?",
    "?\u{200b}",
  )
  expect english_with([("\nlakh = Lakh", "\nlakh = {text}")]).words.printed("lakh")?.text == text
}

test "a mistake in the layout is reported with its line" {
  for (text, expected) in [
    ("", bad(none, "there's no [words] section")),
    ("[words]", bad(none, "there's no [amount] section")),
    ("1 = one", bad(1, "expected a section, such as [words]")),
    ("[words]\n\none", bad(3, "expected [SECTION] or KEY = VALUE")),
    ("[words]\n[words]", bad(2, "[words] is repeated")),
    ("[words]\n1 =\n1 = one", bad(3, "1 is repeated")),
    ("[words]\nLakh = lakh", bad(2, "a key is made of a-z, 0-9, _ and .")),
    ("[words]\n1 = \u{200b}", bad(2, "a word has to be visible and safe to print")),
    ("[words]\n1 = one // check this", bad(2, "a comment needs a line of its own")),
    ("[words]\n[amount]", bad(2, "[amount] needs a line for each of rupees, paise and both")),
    ("[words]\n[amount]\ncents = a", bad(3, "expected rupees, paise or both")),
    ("[words]\n[number]\n[amount]\nboth = \{rupees}", bad(4, "the pattern leaves out the paise")),
  ] {
    expect parse(text) fails BadGrammar { line, message } and bad(line, message) == expected
  }
}

test "a comment is refused wherever it starts, unless it has the line to itself" {
  lines = english_text.lines()
  for index, line in lines {
    if line.starts_with("//") { continue }
    for at in 1..=line.size {
      var edited = lines.map(each => "{each}")
      edited[index] = "{line[..at]}//note{line[at..]}"
      expect parse(edited.join("\n")) fails mistake
        and mistake == bad(index + 1, "a comment needs a line of its own")
    }
  }

  expect english_with([("[words]", "[words]\n//note\n  // lakh = Lac")]) == english()
}

test "a # or an = is refused anywhere in a word, even in a placeholder or on an also line" {
  (key, word, sign) = (each("lakh", "also lakh"), each("", "?", "One Lakh"), each("#", "="))
  for at in 0..=word.size {
    expect parse("[words]\n{key} ={word[..at]}{sign}{word[at..]}") fails mistake
      and mistake == bad(2, "a word can't hold # or =")
  }
}

test "a rule is refused if it could loop, lose part of a number or contradict another" {
  for (rules, expected) in [
    (`1.. = {count}`, "a rule with no unit can only use a form that's above its own"),
    (`0..99 by 10 = #0 | #0 {rest}`, "the unit has to be from 2 up to the rule's lowest number"),
    (`5.. by 1 = {count} | # {rest}`, "the unit has to be from 2 up to the rule's lowest number"),
    (`1..9 = few`, "the pattern leaves out the count"),
    (`10..20 by 10 = ten | ten {rest}`, "the pattern leaves out the count"),
    (`20..99 by 10 = #0 | #0`, "the pattern leaves out the rest"),
    (`20..99 by 10 = #0`, "a rule with a unit needs two patterns: WITHOUT REST | WITH REST"),
    (`20..99 by 10 = #0 {rest} | #0 {rest}`, "the first pattern has no rest to say"),
    (`1..9 = # {rest}`, "a rule with no unit has no rest"),
    (`9..1 = #`, "9..1 runs backward"),
    (`1 to 9 or so = #`, "expected NUMBER, LOW..HIGH or LOW..HIGH by UNIT"),
    (`100,000 = lakh`, `expected a number such as 100000 or 1,00,000, and not "100,000"`),
    ("1..9 = #\n9..19 = #", "this overlaps the rule on line 2"),
    ("1..9 = #\n5 = a\n5 = b", "this overlaps the rule on line 3"),
  ] {
    expect parse("[number]\n{rules}") fails BadGrammar { message, .. } and message == expected
    if rules.lines().size == 1 {
      expect parse("[number]\nalso {rules}") fails mistake and mistake == bad(2, expected)
    }
  }
}

test "an also spelling may come first or repeat a key, and a blank one adds nothing" {
  language = english_with([("[words]", "[words]\nalso 1 = Ek\nalso 1 =\nalso   1 = A")])
  expect language.words.spellings.filter(spelling => spelling.is_printed)
    == english().words.spellings.filter(spelling => spelling.is_printed)
  expect language.words.spellings
      .filter(spelling => spelling.key == "1")
      .map(spelling => spelling.word.text)
    == ["One", "Ek", "A"]
}

test "also is still a key like any other" {
  language = english_with([("[words]", "[words]\nalso = Too\nalso also = Plus\nalso.x = Besides")])
  expect language.words.printed("also")?.text == "Too"
  expect language.words.printed("also.x")?.text == "Besides"
  expect language.words.spellings.first_where(spelling => not spelling.is_printed) is some(also)
    and also.key == "also"
    and also.word.text == "Plus"
}

test "an also spelling has to be well formed" {
  for (entry, expected) in [
    ("also Lakh = Lac", "a key is made of a-z, 0-9, _ and ."),
    ("also Lakh =", "a key is made of a-z, 0-9, _ and ."),
    ("also also lakh = Lac", "a key is made of a-z, 0-9, _ and ."),
    ("also\tlakh = Lac", "a key is made of a-z, 0-9, _ and ."),
    ("also lakh", "expected [SECTION] or KEY = VALUE"),
    ("also lakh = -", "a word has to be visible and safe to print"),
    ("also lakh = \u{202e}Lac", "a word has to be visible and safe to print"),
  ] {
    expect parse("[words]\n{entry}") fails mistake and mistake == bad(2, expected)
  }
}

test "an also pattern has to be well formed, and doesn't stand in for an ordinary one" {
  start = "[words]\n[number]\n[amount]\nrupees = \{rupees}\npaise = \{paise} p\n"
  both = `both = {rupees} {paise} p`
  for (lines, expected) in [
    ("also {both}", bad(3, "[amount] needs a line for each of rupees, paise and both")),
    ("also cents = a\n{both}", bad(6, "expected rupees, paise or both")),
    ("also both = \{rupees}\n{both}", bad(6, "the pattern leaves out the paise")),
    ("also both =\n{both}", bad(6, "a pattern has to begin and end with a word or a slot")),
  ] {
    expect parse(start + lines) fails mistake and mistake == expected
  }
}

test "also rules may overlap anything, but ordinary rules around them still can't" {
  expect parse("[number]\nalso 1..9 = #\n1..9 = #\nalso 1..9 = #\n9..19 = #") fails mistake
    and mistake == bad(5, "this overlaps the rule on line 3")
}
