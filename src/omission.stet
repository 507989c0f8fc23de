// Leaves out the words that a cheque or a receipt book already has printed on it.
import ./vocabulary { Token, Vocabulary }

// Each --omit gives a list of keys, such as "rupees,only".
pub fn split_keys(lists: [Text]) -> List<Text> {
  claim if lists.is_empty() { result.is_empty() }

  lists.flat_map(keys => keys.split(',').map(key => "{key}"))
}

pub data BadKeys { mistakes: List<Text> }

pub fn check_keys(words: Vocabulary, keys: [Text]) {
  claim succeeds == every key in keys { not key.is_empty() and words.can_print(key) }

  var mistakes = List<Text>()
  for key in keys {
    if key.is_empty() {
      mistakes.push_unique("a key is empty")
    } else if not words.can_print(key) {
      mistakes.push_unique("the grammar has no word for \"{key}\"")
    }
  }

  if not mistakes.is_empty() { fail BadKeys { mistakes } }
}

fn is_space(token: Token) -> Bool { token is :separator(" ") }

spec fn uses_any(tokens: [Token], keys: [Text]) -> Bool {
  any token in tokens { token is :key(key) and keys.has(key) }
}

// The spaces around words that are left out become one, or none at either end of the phrase.
pub fn leave_out(tokens: [Token], keys: [Text]) -> List<Token> uses nothing {
  // Apart from spaces, just those words go. No word, dash or comma is added, changed or moved.
  claim result.filter(token => token is not :separator(" ")) == tokens.filter(token => match token {
    :key(key) => not keys.has(key)
    :separator(text) => text != " "
  })

  // A phrase that has none of them keeps even its spaces.
  claim if not uses_any(tokens, keys) { result == tokens }

  var kept = List<Token>(), is_in_gap = false, gap_has_space = false
  for at, token in tokens {
    // Nothing changes before the first word that's left out.
    invariant if not uses_any(tokens[..at], keys) {
      kept == tokens[..at] and not is_in_gap and not gap_has_space
    }

    if token is :key(key) and keys.has(key) {
      is_in_gap = true
      while kept.last() is some(last) and is_space(last) {
        _ = kept.pop()
        gap_has_space = true
      }
    } else if is_in_gap and is_space(token) {
      gap_has_space = true
    } else {
      if gap_has_space and not kept.is_empty() { kept.push(:separator(" ")) }
      kept.push(token)
      is_in_gap = false
      gap_has_space = false
    }
  }

  kept
}
