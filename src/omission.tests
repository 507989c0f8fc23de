// Each letter is a key, and any other character is a separator.
fn tokens_of(text: Str) -> List<Token> {
  text.char_list().map(c => if c is 'a'..='z' { Token.key("{c}") } else { Token.separator("{c}") })
}

test "the spaces around a word that's left out become one, or none at either end" {
  for (before, after) in [
    ("x a y", "a"),
    ("a x b x c", "a b c"),
    ("a  x y  b", "a b"),
    ("x y", ""),
    ("ax b", "a b"),
    ("a xb", "a b"),
    ("axb", "ab"),
    ("a  b x", "a  b"),
    ("a-x-b", "a--b"),
    ("a x, b", "a , b"),
    ("x, a, y", ", a,"),
  ] {
    expect leave_out(tokens_of(before), ["y", "x", "y", "z"]) == tokens_of(after)
  }
}

// A model that leaves out x by rewriting text. The spaces around a run of them become one, or none
// at either end.
fn without_x(phrase: Str) -> Text {
  var text: Text = phrase
  for _ in 0..phrase.size {
    text = text.replace(" x", "x ").replace("xx", "x").replace("x  ", "x ")
  }

  text.trim_prefix("x ").trim_suffix("x ").replace("x", "")
}

test "every phrase of up to seven tokens is shortened as a plain model says" {
  var phrases: List<Text> = [""]
  for _ in 0..7 {
    phrases = phrases.flat_map(phrase => ["a", "x", " ", "-"].map(next => phrase + next))
    for phrase in phrases {
      expect leave_out(tokens_of(phrase), ["x"]) == tokens_of(without_x(phrase))
    }
  }
}
