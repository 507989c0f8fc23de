const form_names: List<Text> = ["number", "tens"]

fn parsed(text: Str) -> Pattern {
  parse(text, Scope { count_name: "count", rest_name: "rest", default_form: "number", form_names })
}

test "a pattern has words, slots and separators" {
  expect parsed(" \{count:tens}+lakh,  \{rest} ")
    == [:slot(:count, 1), :word("lakh"), :separator(","), :separator(" "), :slot(:rest, 0)]
  expect parsed("#0-\{rest}") == [:counted_word("0"), :separator("-"), :slot(:rest, 0)]
}

test "each mistake in a pattern is explained" {
  for (text, expected) in [
    ("", "a pattern has to begin and end with a word or a slot"),
    ("-\{count}", "a pattern has to begin and end with a word or a slot"),
    ("lakh,", "a pattern has to begin and end with a word or a slot"),
    ("\{count", "a slot has no closing brace"),
    ("\{paise}", "a slot here is \{count} or \{rest}"),
    ("\{rest:hindi}", "there's no form named [hindi]"),
    ("# \{count}", "the pattern says the count twice"),
    ("\{count} लाख", "expected a word's key or a slot at \"लाख\""),
  ] {
    expect parsed(text) fails Mistake { message } and message == expected
  }
}

test "a counted key gives back its count" (count: Natural) {
  for suffix in ["", "0", ".stem"] {
    expect count_in_key(counted_key(count, suffix), suffix) == count
  }
}

test "other keys have no count" {
  for key in ["lakh", "07", "7.stem"] { expect count_in_key(key, "") is none }
}
